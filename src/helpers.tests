// Helpers that several modules' tests share.
import fake_net
import test_peers { Step, with_peers }
import ./layers { PerLayer }
import ./limits_server

pub fn files(base: [u8], product: [u8] = [], temperature: [u8] = []) -> PerLayer<List<u8>> {
  PerLayer { base: copy base, product: copy product, temperature: copy temperature }
}

// How a response marks the end of its body. A `stated_length` needn't be the true one.
pub type Framing = length | stated_length(Int) | chunks(trailers: List<Text>) | unmarked

// A response, as the server sends it. Each header or trailer is a line such as "Age: 7". With
// `keep_alive`, the server doesn't say that it will close the connection.
pub fn http_response(
  body: Str = "",
  status: Int = 200,
  etag: Str? = "1",
  headers: [Text] = [],
  framing: Framing = :length,
  keep_alive: Bool = false,
) -> Text {
  var head = "HTTP/1.1 {status} {if status == 200 { "OK" } else { "Other" }}\r\n"
  for header in headers { head.add("{header}\r\n") }
  if etag is some(revision) { head.add("etag: {revision}\r\n") }
  if not keep_alive { head.add("connection: close\r\n") }

  match framing {
    :length => "{head}content-length: {body.size}\r\n\r\n{body}"
    :stated_length(size) => "{head}content-length: {size}\r\n\r\n{body}"
    :unmarked => "{head}\r\n{body}"
    :chunks(trailers) => {
      chunk = if body.is_empty() { "" } else { "{body.size.hex(1)}\r\n{body}\r\n" }
      fields = trailers.map(trailer => "{trailer}\r\n").join("")
      "{head}transfer-encoding: chunked\r\n\r\n{chunk}0\r\n{fields}\r\n"
    }
  }
}

// A call, as a scripted server hears it. `earlier` is the number of calls before it, and
// `connected_after` the number that had come when its connection was opened.
pub data Heard { path: Text, earlier: Int, connected_after: Int }

// Runs `program` against a limits server that takes `script`'s steps for each call. `dials` says
// how the first attempts to connect go.
pub fn run_script<R: Owned>(
  script: fn(Heard) -> List<Step>,
  program: concurrent fn(limits_server.Server) -> R,
  dials: List<fake_net.ConnectOutcome> = [],
) -> test_peers.RunResult<R> {
  server = limits_server.at("http://limits:80")
  var calls = 0, connected_after = Map<Int, Int>()
  with_peers(
    1h,
    [test_peers.Server { port: 80, dials }],
    [],
    (event, received) => {
      if event.kind == :opened { connected_after[event.connection] = calls }
      request = test_peers.read_http_message(edit received) else return []
      expect request.starts_with("GET ") and request.contains("cache-control: no-cache")
      path = request.words().get(1) else panic("a request has a path")
      calls += 1
      script(Heard { path, earlier: calls - 1, connected_after: connected_after[event.connection] })
    },
    () => program(server),
  )
}

// Runs `program` against a server that sends one response to each call. `respond` is given the
// number of earlier requests and the path, and returns the bytes to send. The server then closes
// the connection, or if it `stalls`, leaves it open.
pub fn with_server<R: Owned>(
  respond: fn(Int, Str) -> Text,
  program: concurrent fn(limits_server.Server) -> R,
  stalls: Bool = false,
  dials: List<fake_net.ConnectOutcome> = [],
) -> R {
  outcome = run_script(call => {
    response = test_peers.send(10, respond(call.earlier, call.path))
    if stalls { [response] } else { [response, Step { action: :close }] }
  }, program, dials)

  expect outcome.unfinished_steps.is_empty()
  take outcome.result else panic("the program ends within an hour")
}
