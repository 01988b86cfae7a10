// The program's arguments, its environment and its standard output.
import server/scenarios { Peers }
import ../helpers { usual_base }
import ../main
import ./plant {
  FileServer, paths_asked_for, publish_layers, publish_plant, run, served, with_machine,
}

with scenarios, Peers = FileServer.new()

test "a wrong command line exits with 2" {
  publish_plant()
  expect run(each("widget", "widget hot cold", "../base hot", "widget a?b")).exit_code == 2
}

test "--places may come last, or have its value after =" {
  publish_layers(usual_base)
  expect run(each("p t --places 0", "--places=0 p t"))
    == served(["oven C 151 219 base", "feed bar 2 4 base"])
}

test "a wrong number of places exits with 2, and nothing is fetched" {
  command = each(
    "--places 10 p t",
    "--places -1 p t",
    "--places 1.5 p t",
    "--places p t",
    "--places",
    "--places= p t",
    "--places 10",
    "--places 1 p",
    "--places 1 --places 2 p t",
  )
  publish_layers(usual_base)
  outcome = run(command, input: "p t\n")
  expect outcome.exit_code == 2 and outcome.stdout == "" and paths_asked_for().is_empty()
}

test "the help describes --places" {
  expect run("--help").stdout
    .lines()
    .any(line => line.contains("--places N") and line.contains("each low up and each high down"))
}

test "LIMITS_URL has to be set" {
  scenarios.run(main.main, autostart: false, () => {
    outcome = scenarios.run_command("widget hot")
    expect outcome.exit_code == 2 and outcome.stderr.contains("LIMITS_URL")
  })
}

test "LIMITS_URL has to be an HTTP or HTTPS address" {
  (url, request) = (each("127.0.0.1:8000", "ftp://127.0.0.1/"), each("p t", ""))
  outcome = run("LIMITS_URL={url} {request}", input: "p t\n")
  expect outcome.exit_code == 2 and outcome.stdout == ""
  expect outcome.stderr.starts_with("error: LIMITS_URL has to be an http:// or https:// address")
}

test "output that's lost is reported" {
  publish_plant()
  with_machine(() => {
    process = scenarios.start_command("widget hot")
    process.close_output()
    expect process.wait_for_exit(1m) == 4
  })
}
