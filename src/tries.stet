// Makes each try of a call for the HTTP client, in order to change two things that the client does.
//
// - It mustn't retry a proxy's stored copy. Looking at a call's result would be too late. By then
//   the client has retried a 503 or a body that broke off, and has dropped their headers.
// - It has to report a last try that runs out of time as a timeout, even if that try was still
//   connecting.
import web { Http, Response, SendResult }
import ./responses { is_stored_copy, is_stored_copy_spec }

// `time_limit` covers a try's whole download.
pub data HeadersFirst { time_limit: Duration }

pub HeadersFirst is Http {
  fn send(self, url: Url, via: web.Route, request: web.Request) -> Http.send {
    sent = @download(url, via, request) catch failure { failure }

    // The client doesn't retry a 203, which says that a response came from a proxy.
    if sent is :response(response) and is_stored_copy(response) {
      return :ok(:response(Response { status: 203, headers: response.headers }))
    }

    // The client would report an earlier try in place of one that ran out of time while connecting.
    if sent is :not_sent(:timed_out) { return :ok(:timed_out) }
    :ok(sent)
  }

  forward send_listed,
    send_public,
    count_try,
    new_call,
    read,
    write,
    finish,
    close,
    socket_headers,
    accept_socket,
    run_socket,
    receive,
    send_message,
    unsent_bytes,
    wait_until_sent,
    close_socket,
    wait_to_retry
}

// Returns a 2xx with its whole body, unless it's a stored copy, whose body isn't waited for.
fn HeadersFirst.download(self, url: Url, via: web.Route, request: web.Request) -> SendResult {
  claim if succeeds {
    result is :response(response)
      and (is_stored_copy_spec(response)
        or (last read_body returned body and response.body == body))
  }

  var call = web.open(request, @time_limit, opening => match Http.send(url, via, opening) {
    :ok(sent) => sent
    :timed_out => :timed_out
    :canceled => :canceled(none)
    :malformed => :lost(:no_response)
  })

  if is_stored_copy(call.response) { return :response(call.response) }
  body = read_body(edit call)
  :response(Response { ..call.response, body })
}

fn read_body(edit call: web.Call) -> List<u8> {
  // It's all the pieces that came, in order, up to the end.
  claim if succeeds {
    result == next_piece.calls.flat_map(read => piece_of(read.result))
      and last next_piece returned none
  }

  var body = List<u8>()
  while next_piece(edit call) is some(piece) { body.extend(piece) }

  body
}

spec fn piece_of(returned: List<u8>??) -> [u8] {
  if returned is some(some(piece)) { piece } else { [] }
}

fn next_piece(edit call: web.Call) -> List<u8>? {
  var piece = List<u8>()
  if call.next(edit piece) { piece } else { none }
}
