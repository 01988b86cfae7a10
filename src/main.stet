// limits [--places N] [PRODUCT BAND]
//
// Prints a station's merged alarm limits. LIMITS_URL says where the layers' files are.
import cli
import client
import io
import settings
import ./limits_server { Name, Selection, Server }
import ./report
import ./rounding { Places }
import ./station { Station }

// Prints the alarm limits for a product and a temperature band, from the server at LIMITS_URL.
// With neither, it answers each line of standard input, which has to be PRODUCT BAND.
data Options {
  product: Name?,
  band: Name?,
  places: Places?,  // round each low up and each high down to N decimal places
} where (product is none) == (band is none), "PRODUCT needs a BAND after it"

Options is cli.Cli { product as "PRODUCT", band as "BAND", places as "--places N" }

// Apart from the help, all that goes to standard output is an answer that was made in the same
// request, or errors.
claim never uses Stdout except [io.write_stdout, cli.read, cli.report]

claim before io.write_stdout(text) inside answer_once, Station.reply {
  (last Station.answer returned answer and text == answer)
    or (last report.errors returned errors and text == errors + "end\n")
}

const exit_refused: u8 = 1
const exit_bad_usage: u8 = 2
const exit_unavailable: u8 = 3
const exit_stream_failed: u8 = 4

fn configured_server() -> Server {
  limits_server.at(
    settings.url("LIMITS_URL") else fail settings.invalid("LIMITS_URL", "it isn't set")
  )
}

fn answer_once(edit station: Station, selection: Selection) -> u8 fails io.Error {
  claim Station.answer.calls.size == 1
  claim before Station.answer(_, asked) { asked == selection }

  // It prints the answer and exits with 0, or prints nothing and exits with the reason's code.
  claim before io.write_stdout(text) { last Station.answer returned answer and text == answer }
  claim io.write_stdout.calls.size == if Station.answer returned _ { 1 } else { 0 }
  claim if succeeds { (result == 0) == (io.write_stdout returned _) }
  claim if succeeds { (result == 1) == (Station.answer failed :refused(_)) }
  claim if succeeds { (result == 3) == (Station.answer failed :unavailable(_)) }

  // The reason goes to standard error, with all of a refusal's messages.
  claim io.print_error.calls.size == if Station.answer failed _ { 1 } else { 0 }
  claim before io.print_error(text) {
    last report.errors returned errors and text == errors.trim_end()
  }

  claim before report.errors(messages) {
    every Station.answer failed problem {
      if problem is :refused(found) { messages == found }
    }
  }

  answer = station.answer(selection) catch e {
    io.print_error(report.errors(e.messages()).trim_end())
    return if e is :refused(_) { exit_refused } else { exit_unavailable }
  }

  io.write_stdout(answer)
  0
}

fn run(server: Server, options: Options) -> u8 fails io.Error {
  claim before answer_once(_, asked) {
    options.product == asked.product and options.band == asked.band
  }

  // The option applies to every request.
  claim before Station.answer(asked, _) { asked.places() == options.places }

  var station = Station.new(server, options.places)
  if (options.product, options.band) is (some(product), some(band)) {
    return answer_once(edit station, Selection { product, band })
  }

  io.each_stdin_line(line => station.reply(line))
  0
}

pub fn main() -> u8 {
  options = cli.read<Options>("limits", reject_repeats: true) catch e { return cli.report(e) }
  server = configured_server() catch e { return io.report(exit_bad_usage, "error: {e}") }

  // The answer says why a call failed, so the client needn't log it too.
  with Http = client.new_pool(quiet: true) {
    run(server, options) catch e { io.report(exit_stream_failed, "error: {e}") }
  }
}
