import client
import fake_net
import tasks
import test_peers { Step }
import ./helpers { Framing, call_for, files, http_response, send_and_close, with_server }

with fake_net, Http = client.new_pool(quiet: true)

type Outcome = fetched(Snapshot) | unavailable(Unavailable) | keeps_changing(Layer)

// `respond` is given the number of earlier calls and the path, and returns the response to send.
fn fetch_from(respond: fn(Int, Str) -> Text) -> Outcome {
  with_server(
    call => send_and_close(respond(call.earlier, call.path)),
    server => {
      Outcome.fetched(server.current(Selection { product: "widget", band: "hot" })) catch e {
        match e {
          Unavailable(unavailable) => Outcome.unavailable(unavailable)
          KeepsChanging(changing) => Outcome.keeps_changing(changing.layer)
        }
      }
    },
  )
}

// The outcome when only the product's file gets this response.
fn with_product_response(response: Str) -> Outcome {
  fetch_from((_, path) => if path.starts_with("/products/") { response } else { http_response() })
}

// Each file's contents are the path that the server was asked for.
fn fetch_paths(selection: Selection) -> Contents {
  with_server(
    call => send_and_close(http_response(call.path)),
    server => {
      server.current(selection).contents catch _ { panic("every path has a file") }
    },
  )
}

fn product_is_unavailable(problem: FetchProblem) -> Outcome {
  :unavailable(Unavailable { layer: :product, problem })
}

test "each layer comes from its own file, with its revision" {
  expect fetch_from((_, path) => http_response(path, etag: "v{path.size}")) == :fetched(Snapshot {
    revisions: PerLayer { base: "v12", product: "v23", temperature: "v23" },
    contents: files("/base.limits", "/products/widget.limits", "/temperature/hot.limits"),
  })
}

test "a name goes into its path as it's written" {
  name: Name = each("a", "7", "Z_9", "a.b-c", "a.", "a..", "a..b", "base", "hot.limits")
  expect fetch_paths(Selection { product: name, band: "hot" })
    == files("/base.limits", "/products/{name}.limits", "/temperature/hot.limits")
  expect fetch_paths(Selection { product: "widget", band: name })
    == files("/base.limits", "/products/widget.limits", "/temperature/{name}.limits")
}

test "Last-Modified is the revision only if there's no ETag" {
  both = http_response(etag: none, headers: ["Last-Modified: Monday", `ETag: W/"7"`])
  expect with_product_response(both) is :fetched(tagged) and tagged.revisions.product == `W/"7"`

  blank_etag = http_response(etag: none, headers: ["Last-Modified: Monday", "ETag:"])
  expect with_product_response(blank_etag) is :fetched(dated)
    and dated.revisions.product == "Monday"
  expect with_product_response(http_response(etag: none)) == product_is_unavailable(:no_revision)
}

test "no status but 200 counts as a file, even an empty one" {
  status: u16 = each(204, 206, 302, 304, 403, 404, 500, 503)
  expect with_product_response(http_response(status: status))
    == product_is_unavailable(:status(status))
}

test "a file that was cut short, or may have been, is refused" {
  whole = http_response("oven C 1 200")
  expect with_product_response(whole[..whole.size - 1])
    is :unavailable(Unavailable { layer: :product, problem: :no_response(_) })
  expect with_product_response(http_response("oven C 1 20", framing: :unmarked, keep_alive: true))
    == product_is_unavailable(:no_length)
}

test "a redirect isn't followed" {
  redirect = http_response(status: 302, etag: none, headers: ["location: /base.limits"])
  expect with_product_response(redirect) == product_is_unavailable(:status(302))
}

test "a file in chunks only counts once its last chunk has come" {
  whole = http_response("# a\n", framing: :chunks([]))
  expect with_product_response(whole) is :fetched(snapshot) and snapshot.contents.product == "# a\n"
  expect with_product_response(whole.trim_suffix("0\r\n\r\n"))
    is :unavailable(Unavailable { layer: :product, problem: :no_response(_) })
}

test "only a whole file's exact Content-Range counts, as a header or a trailer" {
  (fields, is_whole): (List<Text>, Bool) = each(
    (["content-range: bytes 0-3/4"], true),
    (["CONTENT-RANGE:  bytes 0-3/4 ", "Content-Range: bytes 0-3/4"], true),
    (["x-content-range: soon"], true),
    (["Content-Range: bytes 0-3/5"], false),
    (["Content-Range: bytes 0-4/4"], false),
    (["Content-Range: bytes 1-3/4"], false),
    (["Content-Range: bytes 0-4/5"], false),
    (["Content-Range: bytes 0-3/04"], false),
    (["Content-Range: Bytes 0-3/4"], false),
    (["Content-Range: bytes 0-3/4, bytes 0-3/4"], false),
    (["Content-Range: soon", "Content-Range: bytes 0-3/4"], false),
    (["Content-Range:"], false),
  )
  outcome = with_product_response(
    each(
      http_response("# a\n", headers: fields, framing: :chunks([]), keep_alive: true),
      http_response("# a\n", framing: :chunks(trailers: fields), keep_alive: true),
    )
  )
  expect if is_whole { outcome is :fetched(_) } else { outcome == product_is_unavailable(:partial) }
}

test "a part that's refused for something else gets that reason" {
  (status, etag, body, framing, problem): (Int, Str?, Str, Framing, FetchProblem) = each(
    (206, "1", "#\n", :length, :status(206)),
    (200, "1", "#\n", :unmarked, :no_length),
    (200, none, "#\n", :length, :no_revision),
    (200, "1", "", :stated_length(99_999_999), :too_large),
  )
  part =
    http_response(body, status, etag, ["content-range: bytes 0-1/9"], framing, keep_alive: true)
  expect with_product_response(part) == product_is_unavailable(problem)
}

test "a part whose body breaks off is a lost call" {
  cut = http_response("#\n", headers: ["content-range: bytes 0-1/9"]).trim_suffix("\n")
  var calls = 0
  outcome = fetch_from((_, _) => {
    calls += 1
    cut
  })

  expect outcome is :unavailable(Unavailable { layer: :base, problem: :no_response(_) })
    and calls == 3
}

test "a busy server is asked three times at most" {
  var calls = 0
  outcome = fetch_from((_, _) => {
    calls += 1
    http_response(status: 503)
  })

  expect outcome == :unavailable(Unavailable { layer: :base, problem: :status(503) }) and calls == 3
}

test "a busy server is asked again" {
  outcome = fetch_from((earlier, _) => if earlier < 2 {
    http_response(status: 503)
  } else {
    http_response()
  })

  expect outcome is :fetched(_)
}

test "layers that are revised together are never mixed with older ones" {
  revised_at = each(0..=5)
  outcome = fetch_from((earlier, _) => {
    if earlier < revised_at { http_response("old") } else { http_response("new", etag: "2") }
  })

  expect outcome == :fetched(Snapshot {
    revisions: PerLayer { base: "2", product: "2", temperature: "2" },
    contents: files("new", "new", "new"),
  })
}

test "a layer whose content never settles is an error" {
  (layer, folder) =
    each((Layer.base, "/base"), (Layer.product, "/products"), (Layer.temperature, "/temperature"))
  changes_revision = each(true, false)
  var calls = 0
  outcome = fetch_from((earlier, path) => {
    calls += 1
    version = if path.starts_with(folder) { "{earlier}" } else { "1" }
    http_response(version, etag: if changes_revision { version } else { "1" })
  })

  expect outcome == :keeps_changing(layer) and calls == 12
}

test "revisions that never settle are an error exactly when some reading has another content" {
  odd_call = each(0..=12)  // The last of these is never made.
  var calls = 0
  outcome = fetch_from((earlier, _) => {
    calls += 1
    http_response(if earlier == odd_call { "odd" } else { "same" }, etag: "{earlier}")
  })

  fourth = Snapshot {
    revisions: PerLayer { base: "9", product: "10", temperature: "11" },
    contents: files("same", "same", "same"),
  }

  expect outcome == if odd_call < 12 { :keeps_changing(:base) } else { :fetched(fourth) }
  expect calls == 12
}

test "the first reading isn't used if the second one fails" {
  outcome = fetch_from((earlier, _) => if earlier == call_for(:product, reading: 2) {
    http_response(status: 404)
  } else {
    http_response()
  })

  expect outcome == product_is_unavailable(:status(404))
}

// ## Many calls from one process

type TryFault = status_429 | status_502 | status_503 | status_504 | closed | reset | cut | stalled

fn TryFault.steps(self) -> List<Step> {
  match self {
    :closed => [Step { action: :close }]
    :reset => [Step { action: :reset }]
    :cut => [test_peers.send(1, http_response("#\n").trim_suffix("\n")), Step { action: :close }]
    :stalled => []
    :status_429 => [test_peers.send(1, http_response(status: 429))]
    :status_502 => [test_peers.send(1, http_response(status: 502))]
    :status_503 => [test_peers.send(1, http_response(status: 503))]
    :status_504 => [test_peers.send(1, http_response(status: 504))]
  }
}

type FailedTries = Int where 0 <= it <= 3
type PauseMs = Int where 0 <= it <= 2000

// For half a minute, each call's first tries fail in this way.
data Spell { fault: TryFault, failed_tries: FailedTries, pause_ms: PauseMs }
type Spells = List<Spell> where it.size <= 3

test "each call gets its three tries within 20 s, whatever earlier calls met" (spells: Spells) {
  // A call's product is named for its spell and its number, so the server can tell its tries apart.
  var tries_of = Map<Text, Int>()
  expected_tries = with_server(
    call => {
      product = call.path.trim_prefix("/products/").trim_suffix(".limits")
      spell = spells[product.cut('-').0.to_int() else panic("a product begins with its spell")]
      tries_of.increment(product)
      if tries_of[product] <= spell.failed_tries { return spell.fault.steps() }
      [test_peers.send(200, http_response())]
    },
    server => {
      var expected = Map<Text, Int>()
      for at, spell in spells {
        spell_end = Clock.monotonic() + 30s
        while Clock.monotonic() < spell_end {
          (product, start) = ("{at}-{expected.size}", Clock.monotonic())
          file = some(server.fetch(:product, Selection { product, band: "t" })) catch _ { none }
          expect (file is not none) == (spell.failed_tries < 3)
          expect Clock.monotonic() - start <= 20s
          expected[product] = min(spell.failed_tries + 1, 3)
          _ = tasks.sleep(Duration.from_ms(spell.pause_ms))
        }
      }

      expected
    },
  )

  expect tries_of == expected_tries
}

type Stray = nothing | same_response | other_response | start_of_response | not_http
type StrayMs = Int where 0 <= it <= 100

// After its response, the server sends `stray`. If it `is_replaced`, a new one then takes the
// address, and the old one goes on answering on any connection that's open.
data Exchange {
  layer: Layer,
  stray: Stray,
  stray_ms: StrayMs,
  is_replaced: Bool,
  pause_ms: PauseMs,
}

type Exchanges = List<Exchange> where it.size <= 12

test "each file is the response to its own call, from the server that's at the address" (
  exchanges: Exchanges,
) {
  selection = Selection { product: "p", band: "t" }
  with_server(
    call => {
      exchange = exchanges.get(call.earlier) else panic("no call needs a second try")
      server = exchanges[..call.connected_after].count(earlier => earlier.is_replaced)
      response = http_response("server {server}", etag: "call {call.earlier}", keep_alive: true)
      stray: Text = match exchange.stray {
        :nothing => return [test_peers.send(50, response)]
        :same_response => response
        :other_response => http_response(status: 404, etag: none, keep_alive: true)
        :start_of_response => response[..response.size - 1]
        :not_http => "oven C 1 2\n"
      }

      [test_peers.send(50, response), test_peers.send(exchange.stray_ms, stray)]
    },
    server => {
      var replacements = 0
      for at, exchange in exchanges {
        expect server.fetch(exchange.layer, selection)
          == File { revision: "call {at}", contents: concat(["server {replacements}"]) }
        if exchange.is_replaced { replacements += 1 }
        _ = tasks.sleep(Duration.from_ms(exchange.pause_ms))
      }
    },
    may_hang_up: true,  // It doesn't wait for the last stray bytes.
  )
}
