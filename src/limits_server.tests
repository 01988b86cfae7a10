import client
import fake_net
import ./helpers { file_response, files, status_response, with_server }

with fake_net, Http = client.new_pool(quiet: true)

type Outcome = fetched(Snapshot) | unavailable(Unavailable)

fn fetch_from(respond: fn(Int, Str) -> Text) -> Outcome {
  with_server(respond, server => {
    Outcome.fetched(server.fetch_all(Selection { product: "widget", band: "hot" })) catch e {
      Outcome.unavailable(e)
    }
  })
}

// The outcome when only the product's file gets this response.
fn with_product_response(response: Str) -> Outcome {
  fetch_from((_, path) => if path.starts_with("/products/") {
    response
  } else {
    file_response("1", "")
  })
}

fn product_is_unavailable(problem: FetchProblem) -> Outcome {
  :unavailable(Unavailable { layer: :product, problem })
}

test "each layer comes from its own file, with its revision" {
  expect fetch_from((_, path) => file_response("v{path.size}", path)) == :fetched(Snapshot {
    revisions: PerLayer { base: "v12", product: "v23", temperature: "v23" },
    contents: files("/base.limits", "/products/widget.limits", "/temperature/hot.limits"),
  })
}

test "Last-Modified is the revision only if there's no ETag" {
  head = "HTTP/1.1 200 OK\r\nconnection: close\r\ncontent-length: 0\r\n"
  expect with_product_response("{head}Last-Modified: Monday\r\nETag: W/\"7\"\r\n\r\n")
      is :fetched(both)
    and both.revisions.product == "W/\"7\""
  expect with_product_response("{head}Last-Modified: Monday\r\nETag:\r\n\r\n") is :fetched(dated)
    and dated.revisions.product == "Monday"
  expect with_product_response("{head}\r\n") == product_is_unavailable(:no_revision)
}

test "no status but 200 counts as a file, even an empty one" {
  status: u16 = each(204, 206, 302, 304, 403, 404, 500, 503)
  expect with_product_response(status_response(status)) == product_is_unavailable(:status(status))
}

test "a file that was cut short, or may have been, is refused" {
  whole = file_response("1", "oven C 1 200")
  expect with_product_response(whole[..whole.size - 1])
    is :unavailable(Unavailable { layer: :product, problem: :no_response(_) })
  expect with_product_response("HTTP/1.1 200 OK\r\netag: 1\r\n\r\noven C 1 20")
    == product_is_unavailable(:no_length)
}

test "a busy server is asked again" {
  outcome = fetch_from((earlier, _) => if earlier < 2 {
    status_response(503)
  } else {
    file_response("1", "")
  })

  expect outcome is :fetched(_)
}
