// A console keeps the program running, and writes a line for each request.
import server/scenarios { Peers }
import ../helpers { call_for, calls_per_request, usual_base, usual_limits, usual_product }
import ./plant {
  FileServer, ask, cached, file_response, paths_asked_for, plain_base, publish, publish_layers,
  publish_plant, refused, reply, run, script, served, session, unavailable, widget_when_hot,
  with_console,
}

with scenarios, Peers = FileServer.new()

const bad_request = refused(["expected PRODUCT BAND, as two plain names such as widget-2 hot"])

test "each line gets one answer, and an error doesn't end the session" {
  publish_plant()
  not_found = unavailable("can't fetch the temperature layer: the server responded with status 404")
  expect run("", input: "widget\n\n../base hot\nwidget icy\n widget\thot\r\n")
    == session([bad_request, bad_request, bad_request, not_found, served(widget_when_hot)])
}

test "a line may be any bytes, and the last needs no ending" {
  publish_layers(usual_base, usual_product)
  expect run("", input: concat(["p", [0xff], " t\np t x\np t"]))
    == session([bad_request, bad_request, served(usual_limits)])
  expect paths_asked_for().size == calls_per_request
}

test "with no input, nothing is printed or fetched" {
  publish_layers(usual_base, usual_product)
  expect run("") == session([]) and paths_asked_for().is_empty()
}

test "a request is answered while the input is still open, from the files as they are then" {
  publish_plant()
  with_console("", console => {
    expect ask(console, "widget hot") == reply(served(widget_when_hot))
    publish("products/widget", "oven C 170 190\n")
    expect ask(console, "widget hot").contains("limit oven C 170 190 product\n")
    console.close_input()
    expect console.wait_for_exit(1s) == 0
  })
}

test "two products with the same bytes share a cached set, each under its own revision" {
  publish_layers(usual_base, usual_product)
  for reading in [1, 2] {
    script(call_for(:product, request: 2, reading), file_response(usual_product, revision: "q"))
  }

  expect run("", input: "p t\nq t\n")
    == session([served(usual_limits), cached(usual_limits, revisions: ["1", "q", "1"])])
  expect paths_asked_for()[call_for(:product, request: 2)] == "products/q.limits"
}

test "one band's shift applies to each product's own limit, cached or not" {
  publish_layers(plain_base, "oven C 160 170\n", "shift: oven C 0 -5\n")
  publish("products/q", "")
  feed = "feed bar 1.5 4 base"
  limits_of_p = ["oven C 160 165 product/product+temperature", feed]
  with_console("", console => {
    expect ask(console, "p t") == reply(served(limits_of_p))
    expect ask(console, "q t") == reply(served(["oven C 150 215 base/base+temperature", feed]))
    expect ask(console, "p t") == reply(cached(limits_of_p))

    publish("base", plain_base.replace("150 220", "150 210"))
    expect ask(console, "q t")
      == reply(served(["oven C 150 205 base/base+temperature", feed], revisions: ["2", "1", "1"]))
  })
}
