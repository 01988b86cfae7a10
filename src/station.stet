// Answers a station's requests for its limits.
import ./layers { BadLine }
import ./limits_server { KeepsChanging, Selection, Server, Unavailable }
import ./merge { Refusal }
import ./report

// Why a request got no limits.
pub type NoLimits = refused(messages: List<Text>) | unavailable(message: Text)

pub fn NoLimits.messages(self) -> List<Text> {
  match self {
    :refused(messages) => messages
    :unavailable(message) => [message]
  }
}

pub fn answer(server: Server, selection: Selection) -> Text fails NoLimits {
  snapshot = server.current(selection) catch e {
    fail NoLimits.unavailable(match e {
      Unavailable(failure) => report.unavailable(failure)
      KeepsChanging(failure) => report.keeps_changing(failure)
    })
  }

  set = merge.merge(layers.parse(snapshot.contents)) catch e {
    fail NoLimits.refused(match e {
      BadLine(bad) => [report.bad_line(bad)]
      Refusal(refusal) => refusal.conflicts.map(report.conflict)
    })
  }

  report.limits(snapshot.revisions, set)
}
