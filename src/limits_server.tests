import client
import fake_net
import tasks
import test_peers { Step }
import ./helpers { file_response, files, kept_response, run_script, status_response, with_server }

with fake_net, Http = client.new_pool(quiet: true)

type Outcome = fetched(Snapshot) | unavailable(Unavailable) | keeps_changing(Layer)

fn fetch_from(respond: fn(Int, Str) -> Text) -> Outcome {
  with_server(respond, server => {
    Outcome.fetched(server.current(Selection { product: "widget", band: "hot" })) catch e {
      match e {
        Unavailable(unavailable) => Outcome.unavailable(unavailable)
        KeepsChanging(changing) => Outcome.keeps_changing(changing.layer)
      }
    }
  })
}

// The outcome when only the product's file gets this response.
fn with_product_response(response: Str) -> Outcome {
  fetch_from((_, path) => if path.starts_with("/products/") {
    response
  } else {
    file_response("1", "")
  })
}

// Each file's contents are the path that the server was asked for.
fn fetch_paths(selection: Selection) -> PerLayer<List<u8>> {
  with_server(
    (_, path) => file_response("1", path),
    server => {
      server.current(selection).contents catch _ { panic("every path has a file") }
    },
  )
}

fn product_is_unavailable(problem: FetchProblem) -> Outcome {
  :unavailable(Unavailable { layer: :product, problem })
}

test "each layer comes from its own file, with its revision" {
  expect fetch_from((_, path) => file_response("v{path.size}", path)) == :fetched(Snapshot {
    revisions: PerLayer { base: "v12", product: "v23", temperature: "v23" },
    contents: files("/base.limits", "/products/widget.limits", "/temperature/hot.limits"),
  })
}

test "a name goes into its path as it's written" {
  name: Name = each("a", "7", "Z_9", "a.b-c", "a.", "a..", "a..b", "base", "hot.limits")
  expect fetch_paths(Selection { product: name, band: "hot" })
    == files("/base.limits", "/products/{name}.limits", "/temperature/hot.limits")
  expect fetch_paths(Selection { product: "widget", band: name })
    == files("/base.limits", "/products/widget.limits", "/temperature/{name}.limits")
}

test "Last-Modified is the revision only if there's no ETag" {
  head = "HTTP/1.1 200 OK\r\nconnection: close\r\ncontent-length: 0\r\n"
  expect with_product_response("{head}Last-Modified: Monday\r\nETag: W/\"7\"\r\n\r\n")
      is :fetched(both)
    and both.revisions.product == "W/\"7\""
  expect with_product_response("{head}Last-Modified: Monday\r\nETag:\r\n\r\n") is :fetched(dated)
    and dated.revisions.product == "Monday"
  expect with_product_response("{head}\r\n") == product_is_unavailable(:no_revision)
}

test "no status but 200 counts as a file, even an empty one" {
  status: u16 = each(204, 206, 302, 304, 403, 404, 500, 503)
  expect with_product_response(status_response(status)) == product_is_unavailable(:status(status))
}

test "a file that was cut short, or may have been, is refused" {
  whole = file_response("1", "oven C 1 200")
  expect with_product_response(whole[..whole.size - 1])
    is :unavailable(Unavailable { layer: :product, problem: :no_response(_) })
  expect with_product_response("HTTP/1.1 200 OK\r\netag: 1\r\n\r\noven C 1 20")
    == product_is_unavailable(:no_length)
}

test "a redirect isn't followed" {
  redirect =
    "HTTP/1.1 302 Found\r\nlocation: /base.limits\r\ncontent-length: 0\r\nconnection: close\r\n\r\n"
  expect with_product_response(redirect) == product_is_unavailable(:status(302))
}

test "a file in chunks only counts once its last chunk has come" {
  start = "HTTP/1.1 200 OK\r\netag: 1\r\ntransfer-encoding: chunked\r\nconnection: close\r\n\r\n4\r\n# a\n\r\n"
  expect with_product_response("{start}0\r\n\r\n") is :fetched(snapshot)
    and snapshot.contents.product == "# a\n"
  expect with_product_response(start)
    is :unavailable(Unavailable { layer: :product, problem: :no_response(_) })
}

// A 200 for a file of four bytes, in chunks.
fn chunked_response(headers: Str, trailers: Str) -> Text {
  "HTTP/1.1 200 OK\r\netag: 1\r\ntransfer-encoding: chunked\r\n{headers}\r\n4\r\n# a\n\r\n0\r\n{trailers}\r\n"
}

test "only a whole file's exact Content-Range counts, as a header or a trailer" {
  (field, is_whole) = each(
    ("content-range: bytes 0-3/4", true),
    ("CONTENT-RANGE:  bytes 0-3/4 \r\nContent-Range: bytes 0-3/4", true),
    ("x-content-range: soon", true),
    ("Content-Range: bytes 0-3/5", false),
    ("Content-Range: bytes 0-4/4", false),
    ("Content-Range: bytes 1-3/4", false),
    ("Content-Range: bytes 0-4/5", false),
    ("Content-Range: bytes 0-3/04", false),
    ("Content-Range: Bytes 0-3/4", false),
    ("Content-Range: bytes 0-3/4, bytes 0-3/4", false),
    ("Content-Range: soon\r\nContent-Range: bytes 0-3/4", false),
    ("Content-Range:", false),
  )
  outcome = with_product_response(
    each(chunked_response("{field}\r\n", ""), chunked_response("", "{field}\r\n"))
  )
  expect if is_whole { outcome is :fetched(_) } else { outcome == product_is_unavailable(:partial) }
}

test "a Content-Range that isn't UTF-8 marks a part too" {
  head = concat(["content-range: ", [0xff], "\r\n"])
  expect is_partial(web.Response { status: 200, headers: web.Headers { head } })
}

test "an empty file's range is held to the same form" {
  (range, is_whole) = each(("bytes 0--1/0", true), ("bytes 0-0/0", false), ("bytes */0", false))
  headers = web.Headers.of([("content-range", range)])
  expect is_partial(web.Response { status: 200, headers }) == not is_whole
}

test "a part that's refused for something else gets that reason" {
  (status, rest, problem): (Int, Str, FetchProblem) = each(
    (206, "etag: 1\r\ncontent-length: 2\r\n\r\n#\n", :status(206)),
    (200, "etag: 1\r\n\r\n#\n", :no_length),
    (200, "content-length: 2\r\n\r\n#\n", :no_revision),
    (200, "etag: 1\r\ncontent-length: 99999999\r\n\r\n", :too_large),
  )
  expect with_product_response("HTTP/1.1 {status} X\r\ncontent-range: bytes 0-1/9\r\n{rest}")
    == product_is_unavailable(problem)
}

test "a part whose body breaks off is a lost call" {
  cut = file_response("1", "#\n")
    .replace("etag:", "content-range: bytes 0-1/9\r\netag:")
    .trim_suffix("\n")
  var requests = 0
  outcome = fetch_from((_, _) => {
    requests += 1
    cut
  })

  expect outcome is :unavailable(Unavailable { layer: :base, problem: :no_response(_) })
    and requests == 3
}

test "a busy server is asked three times at most" {
  var requests = 0
  outcome = fetch_from((_, _) => {
    requests += 1
    status_response(503)
  })

  expect outcome == :unavailable(Unavailable { layer: :base, problem: :status(503) })
    and requests == 3
}

test "a busy server is asked again" {
  outcome = fetch_from((earlier, _) => if earlier < 2 {
    status_response(503)
  } else {
    file_response("1", "")
  })

  expect outcome is :fetched(_)
}

test "layers that are revised together are never mixed with older ones" {
  revised_at = each(0..=5)
  outcome = fetch_from((earlier, _) => {
    if earlier < revised_at { file_response("1", "old") } else { file_response("2", "new") }
  })

  expect outcome == :fetched(Snapshot {
    revisions: PerLayer { base: "2", product: "2", temperature: "2" },
    contents: files("new", "new", "new"),
  })
}

test "a layer whose content never settles is an error" {
  (layer, folder) =
    each((Layer.base, "/base"), (Layer.product, "/products"), (Layer.temperature, "/temperature"))
  changes_revision = each(true, false)
  var requests = 0
  outcome = fetch_from((earlier, path) => {
    requests += 1
    version = if path.starts_with(folder) { "{earlier}" } else { "1" }
    file_response(if changes_revision { version } else { "1" }, version)
  })

  expect outcome == :keeps_changing(layer) and requests == 12
}

test "revisions that never settle are an error exactly when some reading has another content" {
  odd_call = each(0..=12)  // The last of these is never made.
  var requests = 0
  outcome = fetch_from((earlier, _) => {
    requests += 1
    file_response("{earlier}", if earlier == odd_call { "odd" } else { "same" })
  })

  fourth = Snapshot {
    revisions: PerLayer { base: "9", product: "10", temperature: "11" },
    contents: files("same", "same", "same"),
  }

  expect outcome == if odd_call < 12 { :keeps_changing(:base) } else { :fetched(fourth) }
  expect requests == 12
}

test "the first reading isn't used if the second one fails" {
  outcome = fetch_from((earlier, _) => if earlier == 4 {
    status_response(404)
  } else {
    file_response("1", "")
  })

  expect outcome == product_is_unavailable(:status(404))
}

// ## Many calls from one process

type TryFault = status_429 | status_502 | status_503 | status_504 | closed | reset | cut | stalled

fn TryFault.steps(self) -> List<Step> {
  match self {
    :closed => [Step { action: :close }]
    :reset => [Step { action: :reset }]
    :cut => [
      test_peers.send(1, file_response("1", "#\n").trim_suffix("\n")),
      Step { action: :close },
    ]
    :stalled => []
    :status_429 => [test_peers.send(1, status_response(429))]
    :status_502 => [test_peers.send(1, status_response(502))]
    :status_503 => [test_peers.send(1, status_response(503))]
    :status_504 => [test_peers.send(1, status_response(504))]
  }
}

type FailedTries = Int where 0 <= it <= 3
type PauseMs = Int where 0 <= it <= 2000

// For half a minute, each call's first tries fail in this way.
data Spell { fault: TryFault, failed_tries: FailedTries, pause_ms: PauseMs }
type Spells = List<Spell> where it.size <= 3

test "each call gets its three tries within 20 s, whatever earlier calls met" (spells: Spells) {
  // A call's product is named for its spell and its number, so the server can tell its tries apart.
  var tries_of = Map<Text, Int>()
  outcome = run_script(
    call => {
      product = call.path.trim_prefix("/products/").trim_suffix(".limits")
      spell = spells[product.cut('-').0.to_int() else panic("a product begins with its spell")]
      tries_of.increment(product)
      if tries_of[product] <= spell.failed_tries { return spell.fault.steps() }
      [test_peers.send(200, file_response("1", ""))]
    },
    server => {
      var expected = Map<Text, Int>()
      for at, spell in spells {
        spell_end = Clock.monotonic() + 30s
        while Clock.monotonic() < spell_end {
          (product, start) = ("{at}-{expected.size}", Clock.monotonic())
          file = some(server.fetch(:product, Selection { product, band: "t" })) catch _ { none }
          expect (file is not none) == (spell.failed_tries < 3)
          expect Clock.monotonic() - start <= 20s
          expected[product] = min(spell.failed_tries + 1, 3)
          _ = tasks.sleep(Duration.from_ms(spell.pause_ms))
        }
      }

      expected
    },
  )

  expect outcome.result == tries_of
}

type Stray = nothing | same_response | other_response | start_of_response | not_http
type StrayMs = Int where 0 <= it <= 100

// After its response, the server sends `stray`. If it `is_replaced`, a new one then takes the
// address, and the old one goes on answering on any connection that's open.
data Exchange {
  layer: Layer,
  stray: Stray,
  stray_ms: StrayMs,
  is_replaced: Bool,
  pause_ms: PauseMs,
}

type Exchanges = List<Exchange> where it.size <= 12

test "each file is the response to its own call, from the server that's at the address" (
  exchanges: Exchanges,
) {
  selection = Selection { product: "p", band: "t" }
  outcome = run_script(
    call => {
      exchange = exchanges.get(call.earlier) else panic("no call needs a second try")
      server = exchanges[..call.connected_after].count(earlier => earlier.is_replaced)
      response = kept_response("call {call.earlier}", "server {server}")
      stray: Str = match exchange.stray {
        :nothing => return [test_peers.send(50, response)]
        :same_response => response
        :other_response => "HTTP/1.1 404 Not Found\r\ncontent-length: 0\r\n\r\n"
        :start_of_response => response[..response.size - 1]
        :not_http => "oven C 1 2\n"
      }

      [test_peers.send(50, response), test_peers.send(exchange.stray_ms, stray)]
    },
    server => {
      var replacements = 0
      for at, exchange in exchanges {
        expect server.fetch(exchange.layer, selection)
          == File { revision: "call {at}", contents: concat(["server {replacements}"]) }
        if exchange.is_replaced { replacements += 1 }
        _ = tasks.sleep(Duration.from_ms(exchange.pause_ms))
      }
    },
  )

  expect outcome.result is not none
}
