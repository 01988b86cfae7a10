// Which of the server's responses count, and when the files are read again.
import server/scenarios { CommandResult, FakeResponse, Peers }
import ../helpers {
  call_for, calls_per_reading, calls_per_request, usual_base, usual_limits, usual_product,
}
import ../layers { Layer }
import ./plant {
  FileServer, ask, cached, file_response, paths_asked_for, publish, publish_layers, publish_plant,
  reply, run, script, served, session, unavailable, widget_when_hot, with_console, with_machine,
}

with scenarios, Peers = FileServer.new()

fn fetch_error(layer: Layer, reason: Str) -> CommandResult {
  unavailable("can't fetch the {layer} layer: {reason}")
}

fn layer_of(call: Int) -> Layer { Layer.all[call % calls_per_reading] }

fn usual_file(call: Int) -> Str {
  match layer_of(call) {
    :base => usual_base
    :product => usual_product
    :temperature => ""
  }
}

// Scripts the product's response in both of the first request's readings.
fn script_product(body: Str, headers: [(Text, Text)]) {
  for reading in [1, 2] {
    script(call_for(:product, reading: reading), file_response(body, headers: headers))
  }
}

// ## Calls that fail

test "an unknown product doesn't get the base limits" {
  publish_plant()
  expect run("wigdet hot") == fetch_error(:product, "the server responded with status 404")
}

test "a file that can't be fetched is the only error, whatever is wrong with the others" {
  publish("base", "junk\n")
  publish("products/p", "junk\n")
  expect run("p t") == fetch_error(:temperature, "the server responded with status 404")
  expect paths_asked_for().size == calls_per_reading
}

test "only the call that found the server busy is made again" {
  publish_layers(usual_base, usual_product)
  first_try = call_for(:product, reading: 2)
  for call in [first_try, first_try + 1] { script(call, FakeResponse { status: 503 }) }
  expect run("p t") == served(usual_limits)

  (base, product, band) = ("base.limits", "products/p.limits", "temperature/t.limits")
  expect paths_asked_for() == [base, product, band, base, product, product, product, band]
}

test "a busy server isn't asked again if its Retry-After is past the time limit" {
  publish_layers(usual_base, usual_product)
  script(call_for(:base), FakeResponse { status: 503, headers: [("Retry-After", "30")] })
  expect run("p t") == fetch_error(:base, "the server responded with status 503")
  expect paths_asked_for() == ["base.limits"]
}

test "a server that doesn't answer is an error" {
  publish_plant()
  with_machine(() => {
    scenarios.set_peer("limits", each(:down, :stall, :drop))
    outcome = scenarios.run_command("widget hot")
    expect outcome.exit_code == 3 and outcome.stdout == ""
    expect outcome.stderr.starts_with("error: can't fetch the base layer: ")
      and outcome.stderr.lines().size == 1
  })
}

test "whatever calls fail, it prints the right limits or none" {
  publish_plant()
  with_machine(() => {
    outcome = simulate(only: [], () => {
      scenarios.set_peer("limits", :flaky(30))
      scenarios.run_command("widget hot")
    })

    expect (outcome.exit_code, outcome.stdout) == (0, served(widget_when_hot).stdout)
      or (outcome.exit_code, outcome.stdout) == (3, "")
  })
}

// ## Stored copies

const stored_copy = "the response is a proxy's stored copy"

test "a response whose Age is 0 counts as a check" {
  for call in 0..calls_per_request {
    script(call, file_response(usual_file(call), headers: [("Age", "0")]))
  }

  expect run("p t") == served(usual_limits)
}

test "a proxy's stored copy is refused, and isn't asked for again" {
  publish_layers(usual_base, usual_product)
  script_product(usual_product, headers: [("Age", each("1", "86400", "soon"))])
  expect run("p t") == fetch_error(:product, stored_copy)
  expect paths_asked_for() == ["base.limits", "products/p.limits"]
}

test "a stored copy fails a request even if its set is cached, and the set stays cached" {
  publish_layers(usual_base, usual_product)
  stored = file_response("", headers: [("Age", "30")])
  script(call_for(:temperature, request: 2, reading: 2), stored)
  expect run("", input: "p t\n".repeat(3))
    == session([served(usual_limits), fetch_error(:temperature, stored_copy), cached(usual_limits)])
}

// ## Parts of a file

const only_part = "the response is only part of the file"

test "a response that's only part of a file is refused, and isn't asked for again" {
  (body, ranges): (Str, List<Text>) = each(
    ("oven C 160 200\n", ["bytes 0-14/28"]),
    (usual_product, ["bytes 0-27/*"]),
    (usual_product, ["soon"]),
    (usual_product, ["bytes 0-27/28", "bytes 0-27/40"]),
  )
  publish_layers(usual_base, usual_product)
  script_product(body, headers: ranges.map(range => (Text("Content-Range"), range)))
  expect run("p t") == fetch_error(:product, only_part)
  expect paths_asked_for() == ["base.limits", "products/p.limits"]
}

test "a response whose range is the whole file counts" {
  publish_layers(usual_base, usual_product)
  script_product(usual_product, headers: [("Content-Range", "bytes 0-27/28")])
  expect run("p t") == served(usual_limits)
}

test "a stored copy of part of a file is refused as a stored copy" {
  publish_layers(usual_base, usual_product)
  both =
    file_response("oven C 160 200\n", headers: [("Content-Range", "bytes 0-14/28"), ("Age", "5")])
  script(call_for(:product), both)
  expect run("p t") == fetch_error(:product, stored_copy)
}

test "part of a file fails a request even if its set is cached, and the set stays cached" {
  publish_layers(usual_base, usual_product)
  part = file_response(usual_product, headers: [("Content-Range", "bytes 0-27/40")])
  script(call_for(:product, request: 2, reading: 2), part)
  expect run("", input: "p t\n".repeat(3))
    == session([served(usual_limits), fetch_error(:product, only_part), cached(usual_limits)])
}

// ## Revisions

test "a control character in a revision is replaced" {
  publish_layers(usual_base, usual_product)
  for reading in [1, 2] {
    script(call_for(:base, reading: reading), file_response(usual_base, revision: "a\tb"))
  }

  expect run("p t") == served(usual_limits, revisions: ["a\u{fffd}b", "1", "1"])
}

// Scripts the usual files for two requests of four readings each.
fn script_revisions(revision_for: fn(Int) -> Str) {
  for call in 0..8 * calls_per_reading {
    script(call, file_response(usual_file(call), revision_for(call)))
  }
}

// Two servers take the calls in turn.
fn revision_in_turn(call: Int) -> Str {
  if call % 2 == 0 { "a" } else { "b" }
}

const fourth_revisions_in_turn: [Str] = ["b", "a", "b"]
const other_product = "oven C 160 170\nfeed bar 2 3\n"
const kept_changing = "kept changing while it was being read, so ask again"

test "a console is served by two servers that give the same files different ETags" {
  script_revisions(revision_in_turn)
  with_console("", console => {
    expect ask(console, "p t") == reply(served(usual_limits, fourth_revisions_in_turn))
    expect paths_asked_for().size == 4 * calls_per_reading
    expect ask(console, "p t") == reply(cached(usual_limits, fourth_revisions_in_turn))
  })
}

test "a single request is served by two servers that give the same files different ETags" {
  script_revisions(revision_in_turn)
  expect run("p t") == served(usual_limits, fourth_revisions_in_turn)
}

test "two servers that have different files give no limits" {
  script_revisions(_ => "a")
  for reading in [2, 4] {
    script(call_for(:product, reading: reading), file_response(other_product))
  }

  expect run("p t") == unavailable("the product layer {kept_changing}")
  expect paths_asked_for().size == 4 * calls_per_reading
}

test "a content that differs in the first reading alone counts, if the revisions never settle" {
  script_revisions(revision_in_turn)
  call = call_for(:product, reading: 1)
  script(call, file_response(other_product, revision_in_turn(call)))
  expect run("p t") == unavailable("the base layer {kept_changing}")
}

test "a new revision of the same content leads to another reading" {
  script_revisions(call => if layer_of(call) == :base and call > call_for(:base) {
    "b"
  } else {
    "a"
  })

  expect run("p t") == served(usual_limits, revisions: ["b", "a", "a"])
  expect paths_asked_for().size == 3 * calls_per_reading
}
