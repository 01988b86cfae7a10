// A console keeps the program running, and writes a line for each request.
import server/scenarios { Peers }
import ./plant {
  FileServer, ask, cached, plant_base, publish, publish_layers, publish_plant, refused, reply, run,
  served, session, unavailable, widget_when_hot, with_console,
}

with scenarios, Peers = FileServer.new()

const bad_request = refused(["expected PRODUCT BAND, as two plain names such as widget-2 hot"])

test "each line gets one answer, and an error doesn't end the session" {
  publish_plant()
  not_found = unavailable("can't fetch the temperature layer: the server responded with status 404")
  expect run("", input: "widget\n\n../base hot\nwidget icy\n widget\thot\r\n")
    == session([bad_request, bad_request, bad_request, not_found, served(widget_when_hot)])
}

test "a request is answered while the input is still open, from the files as they are then" {
  publish_plant()
  with_console("", console => {
    expect ask(console, "widget hot") == reply(served(widget_when_hot))
    publish("products/widget", "oven C 170 190\n")
    expect ask(console, "widget hot").contains("limit oven C 170 190 product\n")
    console.close_input()
    expect console.wait_for_exit(1s) == 0
  })
}

test "one band's shift applies to each product's own limit, cached or not" {
  publish_layers(plant_base, "oven C 160 170\n", "shift: oven C 0 -5\n")
  publish("products/q", "")
  feed = "feed bar 1.5 4 base"
  limits_of_p = ["oven C 160 165 product/product+temperature", feed]
  with_console("", console => {
    expect ask(console, "p t") == reply(served(limits_of_p))
    expect ask(console, "q t") == reply(served(["oven C 150 215 base/base+temperature", feed]))
    expect ask(console, "p t") == reply(cached(limits_of_p))

    publish("base", plant_base.replace("150 220", "150 210"))
    expect ask(console, "q t")
      == reply(served(["oven C 150 205 base/base+temperature", feed], revisions: ["2", "1", "1"]))
  })
}
