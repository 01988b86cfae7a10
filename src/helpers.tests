// Helpers that several modules' tests share.
import fake_net
import test_peers { with_peers }
import ./layers { PerLayer }
import ./limits_server

pub fn files(base: [u8], product: [u8] = [], temperature: [u8] = []) -> PerLayer<List<u8>> {
  PerLayer { base: copy base, product: copy product, temperature: copy temperature }
}

// A whole HTTP response that holds a layer's file.
pub fn file_response(revision: Str, contents: Str) -> Text {
  "HTTP/1.1 200 OK\r\netag: {revision}\r\ncontent-length: {contents.size}\r\nconnection: close\r\n\r\n{contents}"
}

pub fn status_response(status: Int) -> Text {
  "HTTP/1.1 {status} Other\r\netag: e\r\ncontent-length: 0\r\nconnection: close\r\n\r\n"
}

// Runs `program` against a scripted limits server. `respond` is given the number of earlier
// requests and the path, and returns the bytes to send. The server then closes the connection, or
// if it `stalls`, leaves it open. `dials` says how the first attempts to connect go.
pub fn with_server<R: Owned>(
  respond: fn(Int, Str) -> Text,
  program: concurrent fn(limits_server.Server) -> R,
  stalls: Bool = false,
  dials: List<fake_net.ConnectOutcome> = [],
) -> R {
  server = limits_server.at("http://limits:80")
  var requests = 0
  outcome = with_peers(
    1h,
    [test_peers.Server { port: 80, dials }],
    [],
    (_, received) => {
      request = test_peers.read_http_message(edit received) else return []
      expect request.starts_with("GET ") and request.contains("cache-control: no-cache")
      response = respond(requests, request.words().get(1) else panic("a request has a path"))
      requests += 1
      if stalls { return [test_peers.send(10, response)] }
      [test_peers.send(10, response), test_peers.Step { action: :close }]
    },
    () => program(server),
  )
  expect outcome.unfinished_steps.is_empty()
  take outcome.result else panic("the program ends within an hour")
}
