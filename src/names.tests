expect parse("sc-17.log") == LogName { label: "sc-17", rank: :live }
expect parse("sc-17.log.12") == LogName { label: "sc-17", rank: :numbered(12) }
expect parse("10.0.0.7.log.1")?.label == "10.0.0.7"
expect parse("a.log.log")?.label == "a.log"

test "other files aren't logs" {
  name = each("", ".log", "log", "a.txt", "a.logs", "a.log.", "a.log.old", "a.log.1~")
  expect parse(name) is none
}

test "only an old file is read when it's compressed, and only if that's by gzip" {
  old_name = each("a.log.2", "a.log-20270109")
  expect parse("{old_name}.gz") == parse(old_name)
  expect parse(each("a.log.gz", "a.log.1.xz", "a.log.1.gz.gz", "a.log.1.gz.tmp")) is none
}

test "names sort from the oldest to the newest" {
  ranks = [
    "a.log.10",
    "a.log.9",
    "a.log.0",
    "a.log.2027-01-09.9",
    "a.log.2027-01-09.10",
    "a.log_2027-01-10T08:00:00Z",
    "a.log-20270109",
    "a.log.1799490327",
    "a.log",
  ].filter_map(name => parse(name)?.rank)
  expect ranks.size == 9

  for i, first in ranks {
    for j, second in ranks { expect first.is_older_than(second) == (i < j) }
  }
}

expect parse("a.log")?.next_name() == "a.log.1"
expect parse("a.log.9")?.next_name() == "a.log.10"
expect parse("a.log-20270109")?.next_name() is none

test "any label reads back from its live name" (label: Text) {
  if not label.is_empty() {
    expect parse(live_name(label)) == LogName { label, rank: :live }
  }
}
