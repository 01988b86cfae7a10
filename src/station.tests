import client
import fake_net
import system
import tasks
import test_peers { Step }
import ./helpers {
  Framing, Heard, answer_text, as_cached, call_for, calls_per_request, http_response,
  send_and_close, send_and_stall, usual_base, usual_limits, usual_product, with_server,
}
import ./layers { Layer }

with fake_net, Http = client.new_pool(quiet: true), Stdout = system.FakeStdout.new()

// The path is in a comment, so that no two files are the same.
fn file_at(path: Str, revision: Str = "1", high: Int = 2, headers: [Text] = []) -> Text {
  units = if path == "/base.limits" { "units: C" } else { "" }
  tag = path.trim_prefix("/").replace("/", ".")
  http_response("# {path}\n{units}\n{tag} C 1 {high}\n", etag: revision, headers: headers)
}

// Returns the answers that a new station prints for these requests, with a `pause` after each.
fn answers(
  requests: [Str],
  script: fn(Heard) -> List<Step>,
  pause: Duration = 0s,
  dials: List<fake_net.ConnectOutcome> = [],
) -> List<Text> {
  with_server(script, server => {
    var station = Station.new(server)
    for request in requests {
      station.reply(request) catch e { panic("{e}") }
      _ = tasks.sleep(pause)
    }
  }, dials)

  Stdout.write_unbuffered.calls.map(call => call.args.data.utf8_lossy())
}

// ## When a cached set is served

// Whether the server has sent this file since the last answer was printed.
fn was_checked_in_this_request(file: Str) -> Bool {
  request_start = Stdout.write_unbuffered.calls.last()?.start_index else -1
  Http.send.calls.any(call => {
    call.start_index > request_start
      and call.result is some(:ok(:response(response)))
      and response.status == 200
      and response.url.ends_with(file)
  })
}

test "all three revisions are checked in the same request before a cached set is served" {
  printed = answers(
    ["widget hot", "gadget hot", "widget hot", "widget hot"],
    call => send_and_close(file_at(call.path)),
  )
  expect printed.map(answer => answer.starts_with("set cached\n")) == [false, false, true, true]

  expect before Stdout.write_unbuffered(answer) {
    not answer.starts_with("set cached\n")
      or ["/base.limits", "/products/widget.limits", "/temperature/hot.limits"].all(
        was_checked_in_this_request
      )
  }
}

test "a layer's new content is served at once, even if it comes during the request or has the old revision" {
  changed_path = each("/base.limits", "/products/widget.limits", "/temperature/hot.limits")
  changed_at = calls_per_request + each(0..=3)
  revision = each("1", "2")
  printed = answers(["widget hot", "widget hot"], call => {
    has_changed = call.path == changed_path and call.earlier >= changed_at
    send_and_close(
      if has_changed { file_at(call.path, revision, high: 3) } else { file_at(call.path) }
    )
  })

  expect not printed[0].contains(" C 1 3 ")
  expect printed[1].starts_with("set merged\n") and printed[1].count(" C 1 3 ") == 1
}

test "a new revision of the same content gets the cached set, under the new revision" {
  printed = answers(["widget hot", "widget hot"], call => {
    revision = if call.earlier < calls_per_request { "old" } else { "new" }
    send_and_close(file_at(call.path, revision))
  })

  expect printed[1] == printed[0].replace("set merged", "set cached").replace(" old\n", " new\n")
}

test "a cached set isn't served if any check fails" {
  failing_call = calls_per_request + each(0..calls_per_request)
  printed = answers(["widget hot", "widget hot", "widget hot"], call => {
    if call.earlier == failing_call { return send_and_close(http_response(status: 500)) }
    send_and_close(file_at(call.path))
  })

  expect printed[1].lines() is [error, "end"] and error.starts_with("error: can't fetch")
  expect printed[2].starts_with("set cached\n")
}

test "a cached set isn't served while a layer keeps changing, unless it's only the revision" {
  changes_content = each(true, false)
  printed = answers(["widget hot", "widget hot"], call => {
    if call.earlier < calls_per_request or call.path != "/temperature/hot.limits" {
      return send_and_close(file_at(call.path))
    }

    // The fourth reading has the cached content either way.
    high = if changes_content and call.earlier % 2 == 0 { 3 } else { 2 }
    send_and_close(file_at(call.path, revision: "r{call.earlier}", high))
  })

  last_call = call_for(:temperature, request: 2, reading: 4)
  expect printed[1]
    == if changes_content {
      "error: the temperature layer kept changing while it was being read, so ask again\nend\n"
    } else {
      as_cached(printed[0]).replace("revision temperature 1", "revision temperature r{last_call}")
    }
}

test "a cached set isn't served if a file may be cut short, or has no revision" {
  (response, reason) = each(
    (
      http_response(framing: :unmarked),
      "the response has no length, so it may have been cut short",
    ),
    (http_response(etag: none), "the response has no ETag or Last-Modified to give its revision"),
  )
  printed = answers(["widget hot", "widget hot"], call => {
    if call.path != "/temperature/hot.limits" { return send_and_close(file_at(call.path)) }
    send_and_close(if call.earlier < calls_per_request { http_response() } else { response })
  })

  expect printed[0].starts_with("set merged\n")
  expect printed[1] == "error: can't fetch the temperature layer: {reason}\nend\n"
}

// ## Stored copies

const stored_product =
  "error: can't fetch the product layer: the response is a proxy's stored copy\nend\n"

test "no set is served if any one of a request's responses has an Age other than 0" {
  layer = each(Layer.all)
  aged_call = call_for(layer, request: 2, reading: each(1, 2))
  ages: List<Text> = each(["Age: 1"], ["aGE:"], ["Age: 0", "Age: 7"], ["Age: 0, 7"])
  printed = answers(["widget hot", "widget hot"], call => {
    headers: [Text] = if call.earlier == aged_call { ages } else { ["Age:  0 "] }
    send_and_close(file_at(call.path, headers: headers))
  })

  expect printed[0].starts_with("set merged\n")
  expect printed[1] == stored_product.replace("product", layer.name)
}

test "a stored copy isn't asked for again, whatever else is wrong with it" {
  status = each(200, 404, 429, 503)
  (body, framing): (Str, Framing) = each(
    ("", :length),
    ("# cut", :stated_length(9)),
    ("", :stated_length(99_999_999)),
    ("# no length\n", :unmarked),
  )
  stored = http_response(
    body,
    status,
    etag: none,
    headers: ["age: 30"],
    framing: framing,
    keep_alive: true,
  )
  var calls = 0
  printed = answers(["widget hot"], call => {
    calls += 1
    send_and_close(if call.earlier == call_for(:product) { stored } else { file_at(call.path) })
  })

  expect printed == [stored_product] and calls == 2
}

// ## Tries that run out of time

const late_base = "error: can't fetch the base layer: the file didn't arrive within 5 s\nend\n"

test "wherever a response stalls, it gets three tries of the time that the error gives" {
  whole = each(
    http_response("units: C\n"),
    http_response("#", etag: none, framing: :chunks([]), keep_alive: true),
    http_response("busy", status: 503, etag: none, keep_alive: true),
  )
  part = whole[..each(0..whole.size)]
  var asked_at = List<MonotonicTime>()
  printed = answers(["widget hot"], _ => {
    asked_at.push(Clock.monotonic())
    send_and_stall(part)
  })

  expect printed == [late_base] and asked_at.size == 3
  expect 5s <= asked_at[1] - asked_at[0] < 5.5s
}

test "a last try that runs out of time while connecting says so, whatever came before" {
  earlier: fake_net.ConnectOutcome = each(:silent, :refused(:not_listening), :delay(0))
  printed = answers(["widget hot"], _ => send_and_close(http_response(status: 503)), dials: [
    earlier,
    earlier,
    :silent,
  ])
  expect printed == [late_base]
}

test "a try that stalls after a long Retry-After runs out of time too" {
  busy = http_response(status: 503, etag: none, headers: ["retry-after: 17"])
  part = each("", http_response("units: C\n").trim_suffix("\n"))
  printed =
    answers(["widget hot"], call => send_and_stall(if call.earlier == 0 { busy } else { part }))
  expect printed == [late_base]
}

test "a try that runs out of time isn't the reason if a later one gets a response" {
  printed = answers(
    ["widget hot"],
    call => send_and_stall(if call.earlier < 2 { "" } else { http_response(status: 404) }),
  )
  expect printed
    == ["error: can't fetch the base layer: the server responded with status 404\nend\n"]
}

// ## A console that stays up

fn usual_file(path: Str) -> Str {
  match path {
    "/base.limits" => usual_base
    "/products/p.limits" => usual_product
    else => ""
  }
}

const usual_answer = answer_text(usual_limits, revisions: ["1", "1", "1"])

test "a single 503 is tried again, even after a long outage" {
  var calls_in_request = List.filled(101, 0)
  printed = answers(["p t"; 101], call => {
    request = Stdout.write_unbuffered.calls.size
    calls_in_request[request] += 1
    if request < 100 or calls_in_request[request] == 1 {
      [test_peers.send(1, http_response(status: 503))]
    } else {
      [test_peers.send(1, http_response(usual_file(call.path), keep_alive: true))]
    }
  }, pause: 250ms)

  busy = "error: can't fetch the base layer: the server responded with status 503\nend\n"
  expect calls_in_request[..100] == List.filled(100, 3)
  expect printed == List.filled(100, Text(busy)) + [usual_answer]
}

test "a server that closes each connection without saying so fails no request" {
  printed = answers(
    ["p t"; 26],
    call => [
      test_peers.send(10, http_response(usual_file(call.path), keep_alive: true)),
      Step { after_ms: 5, action: :close },
    ],
    pause: 2s,
  )

  expect printed == [usual_answer] + List.filled(25, as_cached(usual_answer))
}

test "the very next request goes to a server that has taken the old one's place" {
  printed = answers(["p t"; 2], call => {
    is_new_server = call.connected_after >= calls_per_request
    file =
      usual_file(call.path).replace("160 200", if is_new_server { "160 170" } else { "160 200" })
    [test_peers.send(1, http_response(file, keep_alive: true))]
  }, pause: each(0s, 30s))

  expect printed == [usual_answer, usual_answer.replace("160 200", "160 170")]
}

test "a server that has stopped listening isn't asked, though it would answer" {
  printed = answers(["p t"; 2], call => [
    Step { action: :set_listening(80, call.earlier + 1 < calls_per_request) },
    test_peers.send(1, http_response(usual_file(call.path), keep_alive: true)),
  ])

  expect printed[0] == usual_answer
  expect printed[1].lines() is [error, "end"]
    and error.starts_with("error: can't fetch the base layer:")
}

test "a response that's sent twice isn't taken for the next layer's file" {
  printed = answers(["p t"; 20], call => {
    file = if call.path == "/temperature/t.limits" {
      "high: oven C 170\n"
    } else {
      usual_file(call.path)
    }

    response = http_response(file, keep_alive: true)
    if call.path != "/products/p.limits" { return [test_peers.send(100, response)] }
    [test_peers.send(100, response), test_peers.send(50, response)]
  })

  answer = usual_answer.replace("160 200 product", "160 170 product/temperature")
  expect printed == [answer] + List.filled(19, as_cached(answer))
}
