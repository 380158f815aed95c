// The account of each log's backlog and losses, as a table and as a summary.
import ./followed { FollowedLog }
import ./lines

table Column       | is_in_summary: Bool {
  read_bytes       | true
  backlog_bytes    | true
  late_bytes       | true
  lost_bytes       | true
  gaps             | true
  suspected_bytes  | true
  held_files       | false
  bytes_per_second | false
  rotation_seconds | false
}

fn whole(number: F64) -> Int { number.round().to_int_clamped(0, Int.max_value()) }

fn Column.of(self, log: FollowedLog) -> Int {
  match self {
    :read_bytes => log.tally.read_bytes
    :backlog_bytes => log.trail.unread(:generation)
    :late_bytes => log.trail.unread(:late)
    :lost_bytes => log.tally.lost_bytes
    :gaps => log.tally.gaps
    :suspected_bytes => log.tally.suspected_bytes
    :held_files => log.trail.files.count(file => file.handle is not none)
    :bytes_per_second => whole(log.habits.bytes_per_second())
    :rotation_seconds => whole(log.habits.period_seconds else 0.0)
  }
}

// Returns a header and a row for each log, with tabs between the fields.
pub fn as_table(logs: [FollowedLog]) -> Text {
  var text = "log\t{Column.all.map(column => column.name).join("\t")}\tproblem\n"
  for log in logs {
    text.add(lines.escape_label(log.label))
    for column in Column.all { text.add("\t{column.of(log)}") }
    text.add("\t{log.problem else "-"}\n")
  }

  text
}

pub fn summary(logs: [FollowedLog]) -> Text {
  columns = Column.all.filter(column => column.is_in_summary)
  totals = columns.map(column => "{column.name}={logs.sum(log => column.of(log))}")
  "logs={logs.size} {totals.join(" ")} problems={logs.count(log => log.problem is not none)}"
}
