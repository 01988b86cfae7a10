// Answers a station's requests for its limits.
import io
import ./layers { BadLine }
import ./limits_server { KeepsChanging, Name, Selection, Server, Unavailable }
import ./merge { Refusal }
import ./report

// Why a request got no limits.
pub type NoLimits = refused(messages: List<Text>) | unavailable(message: Text)

pub fn NoLimits.messages(self) -> List<Text> {
  match self {
    :refused(messages) => messages
    :unavailable(message) => [message]
  }
}

pub fn answer(server: Server, selection: Selection) -> Text fails NoLimits {
  snapshot = server.current(selection) catch e {
    fail NoLimits.unavailable(match e {
      Unavailable(failure) => report.unavailable(failure)
      KeepsChanging(failure) => report.keeps_changing(failure)
    })
  }

  set = merge.merge(layers.parse(snapshot.contents)) catch e {
    fail NoLimits.refused(match e {
      BadLine(bad) => [report.bad_line(bad)]
      Refusal(refusal) => refusal.conflicts.map(report.conflict)
    })
  }

  report.limits(snapshot.revisions, set)
}

fn parse_request(line: [u8]) -> Selection? {
  [product, band] = (try line.utf8()).words().list() else return none
  Selection { product: try Name.of(product), band: try Name.of(band) }
}

// Prints the answer to one line from a console. An error is an answer too, so that the console
// gets exactly one for each line.
pub fn reply(server: Server, line: [u8]) fails io.Error {
  claim io.write_stdout.calls.size == 1

  text = if parse_request(line) is some(selection) {
    answer(server, selection) catch e { report.errors(e.messages()) + report.end_line }
  } else {
    report.errors([report.bad_request]) + report.end_line
  }

  io.write_stdout(text)
}
