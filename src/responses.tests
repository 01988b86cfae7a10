test "an Age that isn't UTF-8 marks a stored copy too" {
  head = concat(["age: 0\r\nage: ", [0xff], "\r\n"])
  expect is_stored_copy(Response { status: 200, headers: web.Headers { head } })
}

test "no other header marks a stored copy" {
  headers = web.Headers.of([("x-age", "7"), ("agent", "7"), ("cache-control", "max-age=7")])
  expect not is_stored_copy(Response { status: 200, headers })
}

test "a Content-Range that isn't UTF-8 marks a part too" {
  head = concat(["content-range: ", [0xff], "\r\n"])
  expect is_partial(Response { status: 200, headers: web.Headers { head } })
}

test "an empty file's range is held to the same form" {
  (range, is_whole) = each(("bytes 0--1/0", true), ("bytes 0-0/0", false), ("bytes */0", false))
  headers = web.Headers.of([("content-range", range)])
  expect is_partial(Response { status: 200, headers }) == not is_whole
}
