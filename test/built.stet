// What the scripts in this folder share. Each runs in an empty folder, with the built server's path
// in PROGRAM and its address in URL.
import exec
import json { Json }
import settings
import web

pub data Made is Json { id: Text }
pub data Seat is Json { name: Text, deck: List<Text> }
pub data View is Json { prompt: Prompt?, pending: List<Text> }
pub data Prompt { number: Int, text: Text, options: List<Option> }
pub data Option { text: Text }
data Answer is Json { prompt: Int, choice: Int }
data Login is Json { name: Text, password: Text }
data Joined is Json { token: Text }

// Starts the server with these settings, and waits until it says that it's ready.
pub fn start(take variables: List<exec.EnvVar> = []) -> exec.Child {
  program = settings.program("PROGRAM") else panic("PROGRAM isn't set")
  options = exec.Start {
    output: :pipe,
    error: :discard,
    settings: variables,
    overrides: exec.any_environment(),
  }

  :started(server) = exec.start(program, options) else panic("the server didn't start")
  if Exec.stream(server, :output)?.next() is none { panic("the server didn't start") }
  server
}

pub fn join(name: Str) -> web.Client {
  url = settings.url("URL") else panic("URL isn't set")
  var api = web.Client { site: web.site(url) }
  login = Login { name, password: "a long password" }
  api.auth = web.bearer_from_secret(api.post_json<Joined>("/join", json.encode(login)).token, url)
  api
}

// Answers the open prompt with the first option that starts with `words`.
pub fn choose(client: web.Client, id: Str, words: Str) {
  prompt =
    client.get_json<View>("/playtests/{id}").prompt else panic("there's no prompt for {words}")
  choice = prompt.options.find_where(option => option.text.starts_with(words))
    else panic("{prompt.text} doesn't offer {words}")
  _ = client.post_json<View>("/playtests/{id}/answers", json.encode(Answer {
    prompt: prompt.number,
    choice,
  }))
}
