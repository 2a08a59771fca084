// Servers that fail, or that send something other than the whole answer.
import server/scenarios { Behavior, CommandResult, checkpoint, run_command, set_peer_behavior }
import /src/main { check, serve }
import ./fakes { Body, Download, Month, OddResponse, december, february, steady }
import ./output { december_report, february_report, is_refused_as_unmeasured }

with scenarios

table complaint(download: Download) -> Str {
  :readings => "can't get the monitor's readings for "
  :samples  => "can't get the carrier's samples for "
  :invoice  => "can't get the invoice for "
}

fn has_failed(run: CommandResult, download: Download, why: Str) -> Bool {
  run.exit_code == 3
    and run.stdout == ""
    and run.stderr.starts_with("billcheck: {complaint(download)}")
    and run.stderr.contains(why)
}

fn december_with(odd: OddResponse) -> Month { Month { ..december([steady()]), odd } }

// Returns a run, and how many of its calls repeated an earlier one.
fn with_repeats(month: Month) -> (CommandResult, Int) {
  var run = CommandResult {}, calls = List<Text>()
  serve(month, () => {
    since = checkpoint()
    run = run_command(month.command_line())
    calls = since.outgoing_calls("GET").map(call => call.text.lines()[0])
  })

  (run, calls.size - Set.of(calls).size)
}

// ## Calls that fail

test "a download that fails gives no verdict" {
  download = each(Download.all)
  path = "/{download.route}"
  failure = each(
    Behavior { path, response: :status(404) },
    Behavior { path, response: :status(503) },
    Behavior { path, body: "<html>" },
    Behavior { path, delay: 2m },
  )
  month = february()
  serve(month, () => {
    set_peer_behavior(if download is :readings { "monitor" } else { "carrier" }, failure)
    run = run_command(month.command_line())
    expect run.exit_code == 3 and run.stdout == "" and run.stderr.contains(complaint(download))
    expect not run.stderr.contains("placeholder")
  })
}

test "a call to a busy server is tried three times" {
  month = february()
  serve(month, () => {
    set_peer_behavior("carrier", Behavior { path: "/invoices", response: :status(503) })
    since = checkpoint()
    expect run_command(month.command_line()).exit_code == 3
    expect since.outgoing_calls("GET").size == 3
  })
}

test "a call that gets a 503 is made again" {
  (run, repeats) = with_repeats(december_with(OddResponse { download: :samples, status: 503 }))
  expect run == CommandResult { stdout: december_report } and repeats == 1
}

test "a call that gets a 500 or a 206 is made only once" {
  status = each(500, 206)
  (run, repeats) = with_repeats(december_with(OddResponse { download: :samples, status }))
  expect has_failed(run, :samples, "{status}") and repeats == 0
}

test "whatever fails, the report is right or there's none" {
  month = february()
  serve(month, () => {
    run = simulate(() => run_command(month.command_line()))
    if run.exit_code == 0 {
      expect run.stdout == february_report
    } else {
      expect run.exit_code >= 2 and run.stdout == ""
    }
  })
}

// ## Responses that say they're incomplete

test "a response that says it's incomplete gives no verdict" {
  download = each(Download.all)
  (status, fields, why) = each(
    (202, "", "202"),
    (206, "", "206"),
    (200, `"next": "abc",`, `"next"`),
    (200, `"error": {"code": 7},`, `"error"`),
  )
  run = check(Month {
    ..february(),
    odd: OddResponse { download, status, body: :with_fields(fields) },
  })

  expect has_failed(run, download, why)
}

test "a next or an error that says nothing is ignored, like any other field" {
  fields = each(`"next": null, "error": "", "count": 1,`, `"next": false, "error": 0,`)
  odd = OddResponse { download: each(Download.all), body: :with_fields(fields) }
  expect check(Month { ..february(), odd }) == CommandResult { stdout: february_report }
}

test "a next or an error that's given twice fails a call, which is made only once" {
  (download, field) = (each(Download.all), each("next", "error"))
  body = Body.with_fields("\"{field}\": null, \"{field}\": null,")
  (run, repeats) = with_repeats(december_with(OddResponse { download, body }))
  expect has_failed(run, download, field) and repeats == 0
}

table Flag     | json: Str | is_set: Bool {
  null         | `null`    | false
  no           | `false`   | false
  zero         | `0`       | false
  long_zero    | `-0.0e3`  | false
  empty_text   | `""`      | false
  yes          | `true`    | true
  two          | `2`       | true
  tiny         | `1e-999`  | true
  space        | `" "`     | true
  quoted_zero  | `"0"`     | true
  empty_list   | `[]`      | true
  empty_object | `{}`      | true
}

type OtherSuccess = Int where 201 <= it <= 299
type EarlierCalls = Int where 0 <= it < 56

test "there's a verdict just when every response is a 200 with no next page or error" (
  download: Download,
  earlier_calls: EarlierCalls,
  status: OtherSuccess?,
  next: Flag?,
  problem: Flag?,
  other: Flag,
) {
  var fields = "\"more\": {other.json}, \"page\": \{\"next\": {other.json}\},"
  if next is some(flag) { fields.add("\"next\": {flag.json},") }
  if problem is some(flag) { fields.add("\"error\": {flag.json},") }
  calls_before = if download is :invoice { 0 } else { earlier_calls }
  odd = OddResponse { download, calls_before, status: status else 200, body: :with_fields(fields) }

  run = check(Month { ..february(), odd })
  if status is not none or next?.is_set == true or problem?.is_set == true {
    expect has_failed(run, download, "the response")
  } else {
    expect run == CommandResult { stdout: february_report }
  }
}

// ## What a body holds

test "a monitor that has renamed a field doesn't get an invoice passed" {
  body =
    `{"readings": [{"time": "2027-02-01T03:00:00Z", "uptime": 9, "in_octets": 1, "out_octets": 1}]}`
  month = february("1400")
  serve(month, () => {
    set_peer_behavior("monitor", Behavior { path: "/readings", body })
    expect is_refused_as_unmeasured(run_command(month.command_line()), "p0")
  })
}

test "a carrier's rate has to be there, as a plain whole number" {
  body = each(
    Body.replacing("200000000", "200000000.5"),
    :replacing("200000000", "2e8"),
    :replacing("200000000", "null"),
    :just(`{}`),
  )
  run = check(december_with(OddResponse { download: :samples, body }))
  expect has_failed(run, :samples, "samples for C0: ")
}

// It's in the seventh response, whose day runs from noon on the 5th.
fn with_failed_poll(time: Str) -> Month {
  poll = "\{\"time\": {time}, \"uptime_seconds\": null, \"in_octets\": null, \"out_octets\": null\}"
  december_with(OddResponse {
    download: :readings,
    calls_before: 6,
    body: :replacing("[", "[{poll},"),
  })
}

test "a failed poll may have nulls, but still needs its time" {
  expect check(with_failed_poll(`"2026-12-05T15:00:00Z"`))
    == CommandResult { stdout: december_report }
  expect has_failed(check(with_failed_poll("null")), :readings, "time")
}

test "a sample from outside the month is ignored, even if it's above the capacity" {
  start = each("2026-11-30T03:00:00Z", "2027-01-01T03:00:00Z")
  unasked = "\{\"start\": \"{start}\", \"download_bps\": 900000000, \"upload_bps\": 0\}"
  run = check(december_with(OddResponse {
    download: :samples,
    body: :replacing("[", "[{unasked},"),
  }))

  expect run == CommandResult { stdout: december_report }
}

test "a response may have 16 MiB, and no more" {
  full = OddResponse { download: :readings, body: :padded_to(16_777_216) }
  expect check(december_with(full)) == CommandResult { stdout: december_report }

  run = check(december_with(OddResponse { ..full, body: :padded_to(16_777_217) }))
  expect run.exit_code == 3 and run.stdout == ""
  expect run.stderr.contains("{complaint(:readings)}p0: the response was too large")
}
