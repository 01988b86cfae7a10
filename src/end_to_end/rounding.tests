// What --places does to an answer.
import server/scenarios { Peers }
import ../helpers { usual_base }
import ./plant {
  FileServer, ask, cached, publish, publish_layers, refused, reply, run, served, session,
  with_console,
}

with scenarios, Peers = FileServer.new()

// ## Limits that are rounded

test "each low is rounded up and each high down, unless it fits" {
  (options, oven, feed) = each(
    ("--places 1", "150.3 219.7", "1.6 4"),
    ("--places 0", "151 219", "2 4"),
    ("--places 2", "150.25 219.75", "1.59 4"),
    ("--places 9", "150.25 219.75", "1.59 4"),
    ("", "150.25 219.75", "1.59 4"),
  )
  publish_layers(usual_base)
  expect run("{options} p t") == served(["oven C {oven} base", "feed bar {feed} base"])
}

test "up is toward the greater number, and a rounded zero has no sign" {
  base = "units: C bar\nchill C -18.25 -2.25\nvac bar -0.04 0.96\ndraft bar -3 0.04\n"
  publish_layers(base)
  expect run("--places 1 p t")
    == served(["chill C -18.2 -2.3 base", "vac bar 0 0.9 base", "draft bar -3 0 base"])
}

test "only an end's final value is rounded, and it keeps its source" {
  product = "shift: oven C 0.03 0.13\nhigh: feed bar 3.999999999\n"
  publish_layers(usual_base, product, "shift: oven C 0.02 0.12\n")
  expect run("--places 1 p t")
    == served(["oven C 150.3 220 base+product+temperature", "feed bar 1.6 3.9 base/product"])
}

test "the largest and the smallest number can be rounded inward" {
  base = "units: C\nwide C -9223372036.854775808 9223372036.854775807\nnear C 9.999999991 100.000000009\n"
  (places, largest) = each((0, "9223372036"), (8, "9223372036.8547758"))
  publish_layers(base)
  expect run("--places {places} p t")
    == served(["wide C -{largest} {largest} base", "near C 10 100 base"])
}

test "rounding may bring the ends together, and a narrow pair that's overridden doesn't matter" {
  publish_layers("units: C\noven C 1.21 1.29\n", "high: oven C 1.39\n")
  expect run("--places 1 p t") == served(["oven C 1.3 1.3 base/product"])
}

test "a console's places apply to every request, cached or not" {
  publish_layers(usual_base)
  limits = ["oven C 150.3 219.7 base", "feed bar 1.6 4 base"]
  with_console("--places 1", console => {
    expect ask(console, "p t") == reply(served(limits))
    expect ask(console, "p t") == reply(cached(limits))

    publish("base", usual_base.replace("219.75", "219.65"))
    revised = ["oven C 150.3 219.6 base", "feed bar 1.6 4 base"]
    expect ask(console, "p t") == reply(served(revised, revisions: ["2", "1", "1"]))
  })
}

// ## Sets that are refused

test "files that are refused anyway get the same errors, with no number rounded" {
  (product, error) = each(
    (
      "low: oven C 230.55\n",
      "oven: low 230.55 (product line 1) is above high 219.75 (base line 2)",
    ),
    (
      "oven C 1.0000000001 200\n",
      "product line 1: '1.0000000001' has more than 9 decimal places, or is beyond 9.2 billion",
    ),
    // A pair that's too narrow adds no error to the others.
    (
      "oven C 1.21 1.29\nlow: vat C 1\n",
      "vat: product line 2 changes a limit that no layer below sets",
    ),
    ("oven bar 1.21 1.29\n", "oven: unit bar (product line 1) differs from C (base line 2)"),
  )
  publish_layers(usual_base, product)
  expect run("--places 1 p t") == refused([error])
}

test "a pair that rounding would turn the wrong way round is refused, with the lines behind it" {
  (places, precision) = each((0, "0 decimal places"), (1, "1 decimal place"))
  product = "feed bar 1.25 1.25\nhigh: oven C 150.3\n"
  publish_layers(usual_base, product, "shift: oven C 0 -0.01\n")
  expect run("--places {places} p t") == refused([
    "oven: low 150.25 (base line 2) would be above high 150.29 (product line 2 + temperature line 1) if rounded to {precision}",
    "feed: low 1.25 (product line 1) would be above high 1.25 (product line 1) if rounded to {precision}",
  ])
}

test "an end that would round to beyond the range of numbers is refused" {
  (low, high) = each(("9223372036.1", "9223372036.8"), ("-9223372036.8", "-9223372036.1"))
  publish_layers("units: C\nfar C {low} {high}\n")
  expect run("--places 0 p t") == refused([
    "far: low {low} (base line 2) would be above high {high} (base line 2) if rounded to 0 decimal places",
  ])
}

test "a console is refused a pair that's too narrow each time, and then goes on" {
  publish_layers(usual_base)
  publish("products/q", "high: feed bar 1.9\n")
  refusal = refused([
    "feed: low 1.59 (base line 3) would be above high 1.9 (product line 1) if rounded to 0 decimal places",
  ])
  expect run("--places 0", input: "q t\nq t\np t\n")
    == session([refusal, refusal, served(["oven C 151 219 base", "feed bar 2 4 base"])])
}
