// Gets JSON from either server, and refuses a response that says it isn't the whole answer.
import error
import json { Json, RawJson }
import web

data Flags { next: RawJson?, error: RawJson? }
Flags is Json

// Any way of writing zero, such as 0.0, is normalized to 0.
fn is_set(flag: RawJson?) -> Bool {
  flag is some(value) and json.normalize(value.text()) is not "null" | "false" | "0" | `""`
}

pub fn whole<T: Json + Owned>(api: web.Client, path: Url) -> T {
  claim if succeeds {
    any web.Client.request(_, _, _) returned sent {
      sent.status == 200
        and sent.parse_json<Flags>() returns said
        and not is_set(said.next)
        and not is_set(said.error)
        and sent.parse_json<T>() returns body
        and identical(body, result)
    }
  }

  response = api.request(path, web.Request {
    headers: [("accept", "application/json")],
    decompress: true,
    allow_close_delimited: true,  // An object that was cut short doesn't parse.
  })

  if response.status != 200 {
    fail error.other("the response has status {response.status}, and only a 200 is complete")
  }

  // The flags get a parse of their own. A body that reports an error seldom has the rest of a T,
  // and it should be refused for that error, and not for a missing field.
  flags = response.parse_json<Flags>()
  if is_set(flags.error) { fail error.other("the response reports an \"error\"") }
  if is_set(flags.next) {
    fail error.other("the response has a \"next\" page, so it's incomplete")
  }

  response.parse_json<T>()
}
