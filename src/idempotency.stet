// What becomes of the `Idempotency-Key` of each write to a design or a playtest.
//
// The library keeps a key and its reply for a day, in memory that the allowance can't see. So each
// route has to bound its keys in one of three ways.
// - A new design or playtest keeps its key, uncounted, since a designer has only 1,000 of each.
//   These routes need nothing from here.
// - A revision keeps its key too, but there's no end to revisions. So it calls `count_key`.
// - An answer or a stop counts once anyway, and a stop may have no room for a key. So those write
//   `without_key`.
import server/http { Request, SignedIn }
import server/rules
import ./allowance
import ./state { State }

// The longest reply that's kept with a key, and the memory that the two may take.
pub const max_kept_reply = 512
const key_bytes = 1_024

// If the request has a key, this takes its room from the designer's allowance, for good.
pub fn count_key(edit state: State, designer: Str, request: Request) {
  if request.header("idempotency-key") is not none {
    allowance.charge(edit state, designer, key_bytes)
  }
}

// The same caller, for a write that ignores its key.
pub fn without_key(caller: SignedIn<Text>) -> rules.Actor<Text> {
  rules.caller(caller).ignore_idempotency_key()
}
