// The tests in this folder run the real main against a fake limits server, on a simulated machine.
// This file has what they share. A test publishes the files, runs a command and says how it ends:
//
//   publish_layers("units: C\noven C 150 220\n", product: "high: oven C 200\n")
//   expect run("p t") == served(["oven C 150 200 base/product"])
import server/scenarios { CommandResult, FakeResponse, HostProcess, PeerRequest, Peers }
import ../helpers
import ../main

// ## The server

data StoredFile { revision: Int, contents: Text }

pub shared type FileServer {
  files: Map<Text, StoredFile> = Map(),
  scripted: Map<Int, FakeResponse> = Map(),  // by the number of earlier calls
  paths_asked_for: List<Text> = [],
}

pub fn FileServer.new() -> FileServer { FileServer {} }

pub FileServer is Peers {
  fn respond(edit self, request: PeerRequest) -> FakeResponse {
    path = request.route[1..].join("/")
    scripted = @scripted.get(@paths_asked_for.size)
    @paths_asked_for.push(path)
    if scripted is some(response) { return response }

    file = @files.get(path) else return FakeResponse { status: 404 }
    file_response(file.contents, revision: "{file.revision}")
  }
}

with scenarios, Peers = FileServer.new()

pub fn etag_of(revision: Str) -> Text { `"` + revision + `"` }

pub fn file_response(body: Str, revision: Str = "1", headers: [(Text, Text)] = []) -> FakeResponse {
  FakeResponse { headers: [("etag", etag_of(revision))] + headers, body }
}

// `name` is as in "products/p". A file's revision is the number of times that it's been published.
pub fn publish(name: Str, contents: Str) {
  path = "{name}.limits"
  Peers.files[path] = StoredFile {
    revision: (Peers.files.get(path)?.revision else 0) + 1,
    contents,
  }
}

pub fn revision_of(name: Str) -> Int { Peers.files["{name}.limits"].revision }

// Publishes the three files that the request `p t` reads.
pub fn publish_layers(base: Str, product: Str = "", temperature: Str = "") {
  publish("base", base)
  publish("products/p", product)
  publish("temperature/t", temperature)
}

// Its numbers are easier to add to than those of `helpers.usual_base`.
pub const plain_base = "units: C bar\noven C 150 220\nfeed bar 1.5 4\n"

// Publishes the three files that the request `widget hot` reads, which each win for one tag.
pub fn publish_plant() {
  publish("base", "# The plant\nunits: C bar\noven C 150 220\nfeed bar 1.50 4\nvat C -5 10\n")
  publish("products/widget", "oven C 160 200\nvat C 0 8\n")
  publish("temperature/hot", "vat C 0 6.5\n")
}

pub const widget_when_hot: [Str] = [
  "oven C 160 200 product",
  "feed bar 1.5 4 base",
  "vat C 0 6.5 temperature",
]

// Sends this response to one call, in place of its file. `helpers.call_for` gives a call's number.
pub fn script(call: Int, response: FakeResponse) { Peers.scripted[call] = response }

pub fn paths_asked_for() -> List<Text> { Peers.paths_asked_for }

// ## Running the program

// Runs `scene` on a machine that has the program, and the server's address in LIMITS_URL.
pub fn with_machine(scene: fn()) {
  variables: [Str] = ["LIMITS_URL={scenarios.peer_address("limits")}"]
  scenarios.run(main.main, autostart: false, settings: variables, scene)
}

pub fn run(arguments: Str, input: [u8] = []) -> CommandResult {
  var outcome = CommandResult {}
  with_machine(() => { outcome = scenarios.run_command(arguments, input) })
  outcome
}

// For a console that waits for each answer, so that a test can change the files between requests.
pub fn with_console(options: Str, scene: fn(HostProcess)) {
  with_machine(() => scene(scenarios.start_command(options)))
}

// Sends one request, and waits for its whole answer.
pub fn ask(console: HostProcess, request: Str) -> Text {
  start = console.stdout().size
  console.type_text("{request}\n")
  expect scenarios.becomes_true(5m, () => console.stdout()[start..].ends_with("end\n"))
  console.stdout()[start..]
}

// ## How a command ends

// Each limit is its line without the word `limit`. The revisions are from the base up.
pub fn served(limits: [Str], revisions: [Str] = ["1", "1", "1"]) -> CommandResult {
  CommandResult { stdout: helpers.answer_text(limits, revisions.map(etag_of)) }
}

pub fn cached(limits: [Str], revisions: [Str] = ["1", "1", "1"]) -> CommandResult {
  CommandResult { stdout: helpers.as_cached(served(limits, revisions).stdout) }
}

// Each error is its line without `error: `.
pub fn refused(errors: [Str]) -> CommandResult {
  CommandResult { exit_code: 1, stderr: errors.map(error => "error: {error}\n").join("") }
}

pub fn unavailable(error: Str) -> CommandResult {
  CommandResult { exit_code: 3, stderr: "error: {error}\n" }
}

// What a console is told, for a request that would end this way if it were run alone.
pub fn reply(outcome: CommandResult) -> Text {
  if outcome.exit_code == 0 { outcome.stdout } else { outcome.stderr + "end\n" }
}

// A console's whole run, with an outcome for each of its requests.
pub fn session(outcomes: [CommandResult]) -> CommandResult {
  CommandResult { stdout: outcomes.map(reply).join("") }
}
