// Answers a station's requests for its limits.
import io
import ./cache { Cache }
import ./layers { BadLine }
import ./limits_server { KeepsChanging, Name, Selection, Server, Unavailable }
import ./merge { Refusal }
import ./report

// Why a request got no limits.
pub type NoLimits = refused(messages: List<Text>) | unavailable(message: Text)

pub fn NoLimits.messages(self) -> List<Text> {
  match self {
    :refused(messages) => messages
    :unavailable(message) => [message]
  }
}

pub type Station { server: Server, cache: Cache }

pub fn Station.new(take server: Server) -> Station { Station { server, cache: Cache.new() } }

pub fn Station.answer(edit self, selection: Selection) -> Text fails NoLimits {
  // The cache is only asked about the files that this same request has just found to be current.
  claim before Cache.merged(_, contents) {
    last Server.current(_, asked) returned snapshot
      and asked == selection
      and snapshot.contents == contents
  }

  // An answer is made of the cache's set for those files, and the revisions that came with them.
  claim before report.limits(revisions, served) {
    (last Server.current returned snapshot and snapshot.revisions == revisions)
      and (last Cache.merged returned merged and identical(merged, served))
  }

  claim if succeeds { last report.limits returned text and text == result }

  snapshot = @server.current(selection) catch e {
    fail NoLimits.unavailable(match e {
      Unavailable(failure) => report.unavailable(failure)
      KeepsChanging(failure) => report.keeps_changing(failure)
    })
  }

  served = @cache.merged(snapshot.contents) catch e {
    fail NoLimits.refused(match e {
      BadLine(bad) => [report.bad_line(bad)]
      Refusal(refusal) => refusal.conflicts.map(report.conflict)
    })
  }

  report.limits(snapshot.revisions, served)
}

fn parse_request(line: [u8]) -> Selection? {
  [product, band] = (try line.utf8()).words().list() else return none
  Selection { product: try Name.of(product), band: try Name.of(band) }
}

// Prints the answer to one line from a console. An error is an answer too, so that the console
// gets exactly one for each line.
pub fn Station.reply(edit self, line: [u8]) fails io.Error {
  claim io.write_stdout.calls.size == 1

  text = if parse_request(line) is some(selection) {
    @answer(selection) catch e { report.errors(e.messages()) + report.end_line }
  } else {
    report.errors([report.bad_request]) + report.end_line
  }

  io.write_stdout(text)
}
