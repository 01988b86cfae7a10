// Which limits the three layers come to, and which conflicts refuse them.
import server/scenarios { Peers }
import ./plant {
  FileServer, plain_base, publish, publish_layers, publish_plant, refused, run, served, session,
  widget_when_hot,
}

with scenarios, Peers = FileServer.new()

// ## Whole limits

test "it prints each limit with its layer" {
  publish_plant()
  expect run("widget hot") == served(widget_when_hot)
}

test "a refusal names every conflict, and prints no limits" {
  publish_plant()
  publish("temperature/hot", "vat C 7 6.5\nfeed C 1 2\n")
  expect run("widget hot") == refused([
    "feed: unit C (temperature line 2) differs from bar (base line 4)",
    "vat: low 7 (temperature line 1) is above high 6.5 (temperature line 1)",
  ])
}

test "a set with no limits is refused, each time that it's asked for" {
  publish_layers("units: C bar\n", "# nothing yet\n")
  refusal = refused(["the three layers define no limits"])
  expect run("p t") == refusal
  expect run("", input: "p t\np t\n") == session([refusal, refusal])
}

// ## Tags that differ only in letter case

test "an override in another letter case is refused, and not served as a second limit" {
  publish_layers("units: C\noven C 150 220\n", "Oven C 160 200\n")
  expect run("p t") == refused([
    "Oven: spelling (product line 1) differs only in letter case from oven (base line 2)",
  ])
}

test "each later spelling is named against the first, before its other conflicts" {
  publish_layers(
    "units: C\noven C 150 220\ntank C 9 1\n",
    "Oven C 200 160\n",
    "OVEN C 1 2\noven C 140 210\n",
  )
  expect run("p t") == refused([
    "tank: low 9 (base line 3) is above high 1 (base line 3)",
    "Oven: spelling (product line 1) differs only in letter case from oven (temperature line 2)",
    "Oven: low 200 (product line 1) is above high 160 (product line 1)",
    "OVEN: spelling (temperature line 1) differs only in letter case from oven (temperature line 2)",
  ])
}

test "two tags in one file have to differ in more than letter case" {
  publish_layers("units: C\nt1 C 1 2\nt-1 C 3 4\n")
  expect run("p t") == served(["t1 C 1 2 base", "t-1 C 3 4 base"])

  publish_layers("units: C\nt1 C 1 2\nT1 C 3 4\n")
  expect run("p t")
    == refused(["T1: spelling (base line 3) differs only in letter case from t1 (base line 2)"])
}

// ## Lines that set one end, or shift a limit

test "a line can set one end, and leave the other alone" {
  publish_layers(plain_base, "oven C 160 200\n", "low: feed bar 2\nhigh: oven C 190\n")
  expect run("p t")
    == served(["oven C 160 190 product/temperature", "feed bar 2 4 temperature/base"])
}

test "ends from two layers have to be in order" {
  publish_layers(plain_base, "low: oven C 195\n", "# hot\nhigh: oven C 190\n")
  expect run("p t")
    == refused(["oven: low 195 (product line 1) is above high 190 (temperature line 2)"])
}

test "two shifts add up exactly, and an amount of zero leaves its end alone" {
  publish_layers(
    plain_base,
    "shift: oven C +10 -20\nshift: feed bar 0.1 0\n",
    "shift: oven C 0 -5\nshift: feed bar 0.2 -0.0\n",
  )
  expect run("p t") == served([
    "oven C 160 195 base+product/base+product+temperature",
    "feed bar 1.8 4 base+product+temperature/base",
  ])
}

test "setting an end discards the shifts below it, and a pair may be out of order on the way" {
  publish_layers(
    plain_base,
    "shift: oven C 100 0\nshift: feed bar 1 1\nglue C 40 60\nlow C 1 2\n",
    "low: oven C 155\nshift: glue C -2 -2\nshift: low C 0 0\n",
  )
  expect run("p t") == served([
    "oven C 155 220 temperature/base",
    "feed bar 2.5 5 base+product",
    "glue C 38 58 product+temperature",
    "low C 1 2 product",
  ])
}

test "a refusal names every line behind each end, and a shift of zero can't change the unit" {
  publish_layers(
    plain_base,
    "low: oven C 195\nhigh: feed bar 3\n",
    "shift: oven C 0 -30\nshift: feed C 0 0\n",
  )
  expect run("p t") == refused([
    "oven: low 195 (product line 1) is above high 190 (base line 2 + temperature line 1)",
    "feed: unit C (temperature line 2) differs from bar (base line 3)",
    "feed: unit C (temperature line 2) differs from bar (product line 2)",
  ])
}

test "a shift may bring the ends together" {
  publish_layers(plain_base, "low: oven C 195\nhigh: feed bar 3\n", "shift: oven C 0 -25\n")
  expect run("p t")
    == served(["oven C 195 195 product/base+temperature", "feed bar 1.5 3 base/product"])
}

// ## Lines that can't be applied

test "the base has no limit below it to change" {
  publish_layers("units: C\nlow: oven C 1\n", each("", "oven C 1 2\n"))
  expect run("p t") == refused(["oven: base line 2 changes a limit that no layer below sets"])
}

test "a low and a high from two layers don't add a tag" {
  publish_layers(plain_base, "low: vat C 1\n", "high: vat C 2\n")
  expect run("p t") == refused([
    "vat: product line 1 changes a limit that no layer below sets",
    "vat: temperature line 1 changes a limit that no layer below sets",
  ])
}

test "a line with no limit to change gives its tag no place, spelling or unit" {
  publish_layers(plain_base, "low: Vat bar 1\n", "vat C 2 1\nVat C 1 2\n")
  expect run("p t") == refused([
    "Vat: product line 1 changes a limit that no layer below sets",
    "vat: low 2 (temperature line 1) is above high 1 (temperature line 1)",
    "Vat: spelling (temperature line 2) differs only in letter case from vat (temperature line 1)",
  ])
}

test "lines that can't be applied come first, by layer and line, even if they're overridden" {
  publish_layers(
    plain_base,
    "tank C 9 1\nhigh: Oven C 200\nshift: feed bar 0 9223372033\n",
    "low: Oven C 1\nfeed bar 1 2\n",
  )
  expect run("p t") == refused([
    "Oven: product line 2 changes a limit that no layer below sets",
    "feed: product line 3 shifts a limit out of range",
    "Oven: temperature line 1 changes a limit that no layer below sets",
    "tank: low 9 (product line 1) is above high 1 (product line 1)",
  ])
}

test "a shift may reach the largest number" {
  publish_layers(plain_base, "shift: feed bar 0 9223372032.854775807\n")
  expect run("p t")
    == served(["oven C 150 220 base", "feed bar 1.5 9223372036.854775807 base/base+product"])
}

test "a shift may reach the smallest number" {
  publish_layers(
    plain_base,
    "shift: feed bar -9223372036.854775808 0\n",
    "shift: feed bar -1.5 0\n",
  )
  expect run("p t") == served([
    "oven C 150 220 base",
    "feed bar -9223372036.854775808 4 base+product+temperature/base",
  ])
}

test "a shift that's just out of range is refused, even if the next would bring it back" {
  (amounts, back) = each(("0 9223372034.854775808", "0 -1"), ("-9223372035.854775809 0", "1 0"))
  publish_layers("units: C\nvat C -1 2\n", "shift: vat C {amounts}\n", "shift: vat C {back}\n")
  expect run("p t") == refused(["vat: product line 1 shifts a limit out of range"])
}

test "neither end nor the unit of a shift that's out of range counts in the rest of the merge" {
  publish_layers(plain_base, "shift: oven bar 100 9223372036\n")
  expect run("p t") == refused(["oven: product line 1 shifts a limit out of range"])
}
