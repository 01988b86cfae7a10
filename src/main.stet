// limits [PRODUCT BAND]
//
// Prints a station's merged alarm limits. LIMITS_URL says where the layers' files are.
import cli
import client
import io
import settings
import ./limits_server { Name, Selection, Server }
import ./report
import ./station { Station }

// Prints the alarm limits for a product and a temperature band, from the server at LIMITS_URL.
// With neither, it answers each line of standard input, which has to be PRODUCT BAND.
data Options { product: Name?, band: Name? }
  where (product is none) == (band is none), "PRODUCT needs a BAND after it"

Options is cli.Cli { product as "PRODUCT", band as "BAND" }

const exit_refused: u8 = 1
const exit_bad_usage: u8 = 2
const exit_unavailable: u8 = 3
const exit_stream_failed: u8 = 4

fn configured_server() -> Server {
  limits_server.at(
    settings.url("LIMITS_URL") else fail settings.invalid("LIMITS_URL", "it isn't set")
  )
}

fn answer_once(edit station: Station, selection: Selection) -> u8 fails io.Error {
  answer = station.answer(selection) catch e {
    io.print_error(report.errors(e.messages()).trim_end())
    return if e is :refused(_) { exit_refused } else { exit_unavailable }
  }

  io.write_stdout(answer)
  0
}

fn run(server: Server, options: Options) -> u8 fails io.Error {
  var station = Station.new(server)
  if (options.product, options.band) is (some(product), some(band)) {
    return answer_once(edit station, Selection { product, band })
  }

  io.each_stdin_line(line => station.reply(line))
  0
}

fn main() -> u8 {
  options = cli.read<Options>("limits") catch e { return cli.report(e) }
  server = configured_server() catch e { return io.report(exit_bad_usage, "error: {e}") }

  // The answer says why a call failed, so the client needn't log it too.
  with Http = client.new_pool(quiet: true) {
    run(server, options) catch e { io.report(exit_stream_failed, "error: {e}") }
  }
}
