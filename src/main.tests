// These tests find each route by themselves, and copy the requests that `set_up_customer` sends.
// The server's other tests are in scenes/, by subject.
import server/access_test { Customer }
import server/request_search
import server/scenarios
import ./drafts
import ./scenes/client { choose, enroll, log_in, save_and_revise, with_server }

fn set_up_customer(name: Str) -> Customer {
  class = enroll(name)
  save_and_revise(class.dee, drafts.full_design(name))
  for is_stopped in [false, true] {
    path = class.start("Spend Heal", "")
    _ = choose(class.ann, path, "Spend")
    _ = class.dee.post("{path}/answers", `{"prompt":2,"choice":0,"note":"` + name + `"}`)
    _ = choose(class.ann, path, "Heal")
    if is_stopped { _ = class.dee.post("{path}/stop", "") }
  }

  _ = choose(class.ann, class.start("Spend Spend", ""), "Spend")
  expect class.post_table([(class.bo, ""), (class.ann, ""), (class.dee, "")]).status() == 201
  spare = log_in(class.dee.name)
  Customer {
    people: [class.dee, class.ivy, class.ann, class.bo],
    refused: [
      (class.ann, "GET /playtests/:id/trace"),
      (class.ann, "POST /playtests/:id/stop"),
      (class.ivy, "POST /playtests/:id/stop"),
    ],
    leavers: [(spare, spare.new_request("POST", "/logout", ""))],
  }
}

test "each route keeps strangers apart" with scenarios {
  set_time_limit(5m)

  // A designer may name anyone as a player or as the instructor.
  named = ["instructor", "name"].map(
    field => access_test.Exception.shared_input("POST /playtests", field)
  )
  access_test.run(with_server, set_up_customer, named)
}

test "no sequence of requests breaks a rule" (seed: request_search.Seed) with scenarios {
  request_search.run(with_server, seed, set_up_customer)
}
