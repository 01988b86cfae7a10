// Helpers that several modules' tests share.
import fake_net
import test_peers { Step, with_peers }
import ./layers { Contents, Layer, PerLayer }
import ./limits_server

// ## Files, and the answers to them

pub const usual_base = "units: C bar\noven C 150.25 219.75\nfeed bar 1.59 4\n"
pub const usual_product = "oven C 160 200\nfeed bar 2 3\n"

// What those two come to, with an empty band.
pub const usual_limits: [Str] = ["oven C 160 200 product", "feed bar 2 3 product"]

pub fn files(base: [u8], product: [u8] = [], temperature: [u8] = []) -> Contents {
  PerLayer { base: copy base, product: copy product, temperature: copy temperature }
}

// The answer for a set that wasn't cached. The revisions are from the base up.
pub fn answer_text(limits: [Str], revisions: [Text]) -> Text {
  var text = "set merged\n"
  for layer in Layer.all { text.add("revision {layer} {revisions[Int(layer)]}\n") }
  for limit in limits { text.add("limit {limit}\n") }
  text + "end\n"
}

pub fn as_cached(answer: Str) -> Text { answer.replace("set merged\n", "set cached\n") }

// ## Which call is which

// A reading fetches each layer once, and a request makes two if nothing changes during it.
pub const calls_per_reading = 3
pub const calls_per_request = 2 * calls_per_reading

// How many calls come before this one, if none of those was retried or found a change. Requests and
// readings are counted from 1.
pub fn call_for(layer: Layer, request: Int = 1, reading: Int = 1) -> Int {
  (request - 1) * calls_per_request + (reading - 1) * calls_per_reading + Int(layer)
}

// ## A server that's scripted byte by byte

// How a response marks the end of its body. A `stated_length` needn't be the true one.
pub type Framing = length | stated_length(Int) | chunks(trailers: List<Text>) | unmarked

// A response, as the server sends it. Each header or trailer is a line such as "Age: 7". With
// `keep_alive`, the server doesn't say that it will close the connection.
pub fn http_response(
  body: Str = "",
  status: Int = 200,
  etag: Str? = "1",
  headers: [Text] = [],
  framing: Framing = :length,
  keep_alive: Bool = false,
) -> Text {
  var head = "HTTP/1.1 {status} {if status == 200 { "OK" } else { "Other" }}\r\n"
  for header in headers { head.add("{header}\r\n") }
  if etag is some(revision) { head.add("etag: {revision}\r\n") }
  if not keep_alive { head.add("connection: close\r\n") }

  match framing {
    :length => "{head}content-length: {body.size}\r\n\r\n{body}"
    :stated_length(size) => "{head}content-length: {size}\r\n\r\n{body}"
    :unmarked => "{head}\r\n{body}"
    :chunks(trailers) => {
      chunk = if body.is_empty() { "" } else { "{body.size.hex(1)}\r\n{body}\r\n" }
      fields = trailers.map(trailer => "{trailer}\r\n").join("")
      "{head}transfer-encoding: chunked\r\n\r\n{chunk}0\r\n{fields}\r\n"
    }
  }
}

// A call, as a scripted server hears it. `earlier` is the number of calls before it, and
// `connected_after` the number that had come when its connection was opened.
pub data Heard { path: Text, earlier: Int, connected_after: Int }

pub fn send_and_close(response: Str) -> List<Step> {
  [test_peers.send(10, response), Step { action: :close }]
}

// Leaves the connection open, so the client waits for any more that it expects.
pub fn send_and_stall(start: Str) -> List<Step> { [test_peers.send(10, start)] }

// Runs `program` against a limits server that takes `script`'s steps for each call. `dials` says
// how the first attempts to connect go. The server has to get through all of its steps, unless the
// program `may_hang_up` on it.
pub fn with_server<R: Owned>(
  script: fn(Heard) -> List<Step>,
  program: concurrent fn(limits_server.Server) -> R,
  dials: List<fake_net.ConnectOutcome> = [],
  may_hang_up: Bool = false,
) -> R {
  server = limits_server.at("http://limits:80")
  var calls = 0, connected_after = Map<Int, Int>()
  outcome = with_peers(
    1h,
    [test_peers.Server { port: 80, dials }],
    [],
    (event, received) => {
      if event.kind == :opened { connected_after[event.connection] = calls }
      request = test_peers.read_http_message(edit received) else return []
      expect request.starts_with("GET ") and request.contains("cache-control: no-cache")
      path = request.words().get(1) else panic("a request has a path")
      calls += 1
      script(Heard { path, earlier: calls - 1, connected_after: connected_after[event.connection] })
    },
    () => program(server),
  )

  expect may_hang_up or outcome.unfinished_steps.is_empty()
  take outcome.result else panic("the program ends within an hour")
}
