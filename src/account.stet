// The account of each log's backlog and losses, as a table and as a summary.
import ./followed { FollowedLog }
import ./lines

type Column = read_bytes | backlog_bytes | late_bytes | lost_bytes | gaps

fn Column.of(self, log: FollowedLog) -> Int {
  match self {
    :read_bytes => log.tally.read_bytes
    :backlog_bytes => log.trail.unread(:generation)
    :late_bytes => log.trail.unread(:late)
    :lost_bytes => log.tally.lost_bytes
    :gaps => log.tally.gaps
  }
}

// Returns a header and a row for each log, with tabs between the fields.
pub fn as_table(logs: [FollowedLog]) -> Text {
  var text = "log\t{Column.all.map(column => column.name).join("\t")}\tproblem\n"
  for log in logs {
    text.add(lines.escape_label(log.label))
    for column in Column.all { text.add("\t{column.of(log)}") }
    text.add("\t{log.problem else "-"}\n")
  }

  text
}

pub fn summary(logs: [FollowedLog]) -> Text {
  totals = Column.all.map(column => "{column.name}={logs.sum(log => column.of(log))}")
  "logs={logs.size} {totals.join(" ")} problems={logs.count(log => log.problem is not none)}"
}
