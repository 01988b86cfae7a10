test "an Age that isn't UTF-8 marks a stored copy too" {
  head = concat(["age: 0\r\nage: ", [0xff], "\r\n"])
  expect is_stored_copy(Response { status: 200, headers: web.Headers { head } })
}

test "no other header marks a stored copy" {
  headers = web.Headers.of([("x-age", "7"), ("agent", "7"), ("cache-control", "max-age=7")])
  expect not is_stored_copy(Response { status: 200, headers })
}
