// Which files can be read, and the error for each that can't.
import server/scenarios { Peers }
import ../tag_line
import ./plant {
  FileServer, plain_base, publish, publish_layers, publish_plant, refused, run, served,
}

with scenarios, Peers = FileServer.new()

// ## Lines about a tag

test "a bad line is refused, with its place and the reason" {
  (line, reason) = each(
    ("oven C 1", "expected the 4 fields TAG UNIT LOW HIGH, but found 3"),
    ("a/b C 1 2", "the tag 'a/b' {tag_line.name_rule}"),
    ("oven F 1 2", "the unit 'F' isn't declared in the base file"),
    ("oven C 1,5 2", "'1,5' isn't a decimal number, such as -12.5"),
    (
      "oven C 1 10000000000",
      "'10000000000' has more than 9 decimal places, or is beyond 9.2 billion",
    ),
    ("vat C 1 2", "vat is already set on line 1"),
  )
  publish_plant()
  publish("products/widget", "vat C 0 8\n{line}\n")
  expect run("widget hot") == refused(["product line 2: {reason}"])
}

test "a bad line with a keyword is refused, before any conflict" {
  (product, error) = each(
    ("high: oven C 160 200\n", "line 1: expected the 4 fields high: TAG UNIT VALUE, but found 5"),
    ("low: oven C\n", "line 1: expected the 4 fields low: TAG UNIT VALUE, but found 3"),
    ("shift: oven C -5\n", "line 1: expected the 5 fields shift: TAG UNIT LOW HIGH, but found 4"),
    ("low: oven psi 1\n", "line 1: the unit 'psi' isn't declared in the base file"),
    ("low: oven C 160\nhigh: oven C 200\n", "line 2: oven is already set on line 1"),
    ("low: ovn C 1\noven C - 200\n", "line 2: '-' isn't a decimal number, such as -12.5"),
  )
  publish_layers(plain_base, product)
  expect run("p t") == refused(["product {error}"])
}

// ## Whole files, and their line endings

test "a file that can't be read as limits is refused, with the reason" {
  (base, error) = each(
    (
      "# The plant\noven C 1 2\n",
      "base line 2: the file has to begin by declaring its units, as in 'units: C bar'",
    ),
    (
      "units: C\n# ovens\roven C 1 2\n",
      "base line 2: a line has to end with LF or CR LF, and not with CR alone",
    ),
  )
  publish_plant()
  publish("base", base)
  expect run("widget hot") == refused([error])
}

test "a file that was only partly saved on the server is refused" {
  publish_plant()
  publish("products/widget", "vat C 0 8\noven C -20 120\n".trim_suffix("20\n"))
  expect run("widget hot") == refused([
    "product line 2: the last line has no line ending, so the file may have been cut short",
  ])
}

test "a limit that's shown on a line of its own isn't lost in the comment above it" {
  publish_plant()
  publish("products/widget", "# Widgets scorch\u{2028}oven C 160 200\n")
  expect run("widget hot")
    == refused(["product line 1: a line has to end with LF or CR LF, and not with U+2028"])
}

// ## Units

test "a unit that's been commented out isn't declared" {
  publish_plant()
  publish("base", "units: C bar # psi is retired\n")
  publish("products/widget", "feed psi 20 60\n")
  expect run("widget hot")
    == refused(["base line 1: a comment can't follow the units, and a unit can't have a '#'"])
}

test "a limit that's joined to the units line is refused, by its first number" {
  (base, line_number, number) = each(
    ("units: C bar oven C 150 220\nfeed bar 1.5 4\n", 1, "150"),
    ("# plant\nunits: C bar oven C -20.5 220\nfeed bar 1.5 4\n", 2, "-20.5"),
    ("units: C 99999999999999999999\noven C 1 2\n", 1, "99999999999999999999"),
  )
  publish_layers(base)
  expect run("p t")
    == refused(["base line {line_number}: '{number}' is a number, so it can't be a unit"])
}

test "a unit may have digits, and differ from another only in letter case" {
  publish_layers("units: 1/min m3 mV MV\n", temperature: "fan 1/min 100 900\n")
  expect run("p t") == served(["fan 1/min 100 900 temperature"])
}

test "the server's control characters aren't printed" {
  publish_plant()
  publish("base", "units: C \u{1b}[2J\nfan \u{1b}[2J 1 2\n")
  outcome = run("widget hot")
  expect outcome.exit_code == 0 and not outcome.stdout.contains("\u{1b}")
}
