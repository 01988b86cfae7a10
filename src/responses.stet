// Decides whether a response counts as a layer's file.
import web { Response, SendResult }

pub data File { revision: Text, contents: List<u8> }

// Why a call brought no file.
pub type FetchProblem =
  | no_response(Text)
  | timed_out
  | stored_copy
  | status(u16)
  | too_large
  | no_length
  | no_revision
  | partial

// ## What makes a response count
// The claims hold the code to these definitions, so don't merge the two.

// Whether any of its Age headers is other than 0, in any encoding.
pub spec fn is_stored_copy_spec(response: Response) -> Bool {
  any field in response.headers.raw() { field.0.equals_no_case_ascii("age") and field.1 != "0" }
}

// Whether it has a Content-Range, before or after its body, other than that of a whole file.
spec fn is_partial_spec(response: Response) -> Bool {
  size = response.body.size
  any field in response.headers.raw() + response.trailers.raw() {
    field.0.equals_no_case_ascii("content-range")
      and field.1 != "bytes 0-" + signed_decimal(size - 1) + "/" + signed_decimal(size)
  }
}

pub spec fn revision_spec(response: Response) -> Str? {
  if response.header("etag") is some(etag) and not etag.is_blank() { return etag }
  if response.header("last-modified") is some(date) and not date.is_blank() { return date }
  none
}

// Whether it's a 200 with a marked end and a revision, and is neither a stored copy nor a part.
pub spec fn counts(sent: SendResult) -> Bool {
  sent is :response(response)
    and response.status == 200
    and not response.maybe_truncated
    and not is_stored_copy_spec(response)
    and not is_partial_spec(response)
    and revision_spec(response) is not none
}

// ## Judging one

pub fn is_stored_copy(response: Response) -> Bool {
  claim result == is_stored_copy_spec(response)

  // `Response.header` would miss a second Age, and one that isn't UTF-8.
  response.headers.raw().any(((name, value)) => name.equals_no_case_ascii("age") and value != "0")
}

fn is_partial(response: Response) -> Bool {
  claim result == is_partial_spec(response)

  whole = "bytes 0-{response.body.size - 1}/{response.body.size}"
  fields = response.headers.raw() + response.trailers.raw()
  fields.any(((name, value)) => name.equals_no_case_ascii("content-range") and value != whole)
}

fn revision_of(response: Response) -> Text? {
  for name in ["etag", "last-modified"] {
    if response.header(name) is some(value) and not value.is_blank() { return Text(value) }
  }

  none
}

pub fn file_from(take sent: SendResult) -> File fails FetchProblem {
  claim succeeds == counts(old sent)

  if sent is :too_large(200, :body) { fail FetchProblem.too_large }
  if sent is :timed_out | :truncated(_, :timed_out | :stalled | :out_of_time) {
    fail FetchProblem.timed_out
  }

  :response(response) = sent else fail FetchProblem.no_response(sent.describe())

  // A response may have several faults, so this order decides which error the user sees. A stored
  // copy is named whatever its status, and a part only if nothing else is wrong.
  if is_stored_copy(response) { fail FetchProblem.stored_copy }
  if response.status != 200 { fail FetchProblem.status(response.status) }
  if response.maybe_truncated { fail FetchProblem.no_length }
  revision = revision_of(response) else fail FetchProblem.no_revision
  if is_partial(response) { fail FetchProblem.partial }
  File { revision, contents: response.body }
}
