// The refusals that both the server and the page give, so that they use the same words.
import json { Json }

pub const schedule_changed =
  "The schedule has changed, so nothing was done. Check the list, and confirm again."

// The message in T's `where`, for a page that checks a field as it's typed. That message can't be a
// constant, so this gets it by having T refuse a value.
pub fn refusal_of<T: Json + Owned>(bad: any Json) -> Text {
  _ = json.decode<T>(json.encode(bad)) catch error { return "{error.reason}" }
  panic("that value is allowed")
}
