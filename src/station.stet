// Answers a station's requests for its limits.
import io
import ./cache { Cache }
import ./conflicts { Refusal }
import ./layers { BadLine }
import ./limits_server { KeepsChanging, Name, Selection, Server, Unavailable }
import ./merge { EmptySet }
import ./report
import ./rounding { Places, TooNarrow }
import ./tag_line

// Why a request got no limits.
pub type NoLimits = refused(messages: List<Text>) | unavailable(message: Text)

pub fn NoLimits.messages(self) -> List<Text> {
  match self {
    :refused(messages) => messages
    :unavailable(message) => [message]
  }
}

pub type Station { server: Server, cache: Cache }

pub spec fn Station.places(self) -> Places? { @cache.places }

pub fn Station.new(take server: Server, places: Places? = none) -> Station {
  claim result.places() == places

  Station { server, cache: Cache.new(places) }
}

pub fn Station.answer(edit self, selection: Selection) -> Text fails NoLimits {
  // The cache is only asked about the files that this same request has just found to be current.
  claim before Cache.merged(_, contents) {
    last Server.current(_, asked) returned snapshot
      and asked == selection
      and snapshot.contents == contents
  }

  // An answer is made of the cache's set for those files, and the revisions that came with them.
  claim before report.limits(revisions, served) {
    (last Server.current returned snapshot and snapshot.revisions == revisions)
      and (last Cache.merged returned merged and identical(merged, served))
  }

  // No limit in it has more decimal places than the station holds.
  claim @places() == (old self).places()
  claim before report.limits(_, served) { served.set.fits((old self).places()) }

  claim if succeeds { last report.limits returned text and text == result }

  // A request is only turned down if its files couldn't be fetched, or couldn't be merged.
  claim fails == (Server.current failed _ or Cache.merged failed _)
  claim (fails :unavailable(_)) == (Server.current failed _)

  // A refusal has a message for each of its conflicts or narrow pairs, and no other.
  claim every Cache.merged failed problem {
    match problem {
      BadLine(bad) => fails :refused(messages) and messages == [report.bad_line(bad)]
      Refusal(refusal) =>
        fails :refused(messages) and messages == refusal.conflicts.map(report.conflict)
      EmptySet(_) => fails :refused(messages) and messages == [report.empty_set]
      TooNarrow(narrow) =>
        fails :refused(messages) and messages == narrow.pairs.map(report.narrow_pair)
    }
  }

  snapshot = @server.current(selection) catch e {
    fail NoLimits.unavailable(match e {
      Unavailable(failure) => report.unavailable(failure)
      KeepsChanging(failure) => report.keeps_changing(failure)
    })
  }

  served = @cache.merged(snapshot.contents) catch e {
    fail NoLimits.refused(match e {
      BadLine(bad) => [report.bad_line(bad)]
      Refusal(refusal) => refusal.conflicts.map(report.conflict)
      EmptySet(_) => [report.empty_set]
      TooNarrow(narrow) => narrow.pairs.map(report.narrow_pair)
    })
  }

  report.limits(snapshot.revisions, served)
}

fn parse_request(line: [u8]) -> Selection? {
  claim (result is not none)
    == (is_utf8(line)
      and line.word_list().size == 2
      and every word in line.word_list() { tag_line.spells_name(word) })
  claim if result is some(asked) { line.word_list() == [asked.product, asked.band] }

  [product, band] = (try line.utf8()).words().list() else return none
  Selection { product: try Name.of(product), band: try Name.of(band) }
}

// Prints the answer to one line from a console. An error is an answer too, so that the console
// gets exactly one for each line.
pub fn Station.reply(edit self, line: [u8]) fails io.Error {
  claim io.write_stdout.calls.size == 1
  claim @places() == (old self).places()

  // It answers for the product and the band that the line names.
  claim Station.answer.calls.size == if parse_request(line) is none { 0 } else { 1 }
  claim before Station.answer(_, asked) { parse_request(line) == asked }

  // It prints that answer, or if there's none, only errors.
  claim before io.write_stdout(text) {
    if Station.answer returned _ {
      last Station.answer returned answer and text == answer
    } else {
      last report.errors returned errors
        and report.is_only_errors(errors)
        and errors.size > 0
        and text == errors + "end\n"
    }
  }

  // None of a refusal's messages is left out.
  claim before report.errors(messages) {
    every Station.answer failed problem {
      if problem is :refused(found) { messages == found }
    }
  }

  text = if parse_request(line) is some(selection) {
    @answer(selection) catch e { report.errors(e.messages()) + report.end_line }
  } else {
    report.errors([report.bad_request]) + report.end_line
  }

  io.write_stdout(text)
}
