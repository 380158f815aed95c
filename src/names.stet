// Which log a file belongs to, and how old it is, judging by its name.

// A file's place in its log's rotation.
pub type Rank =
  | live           // NAME.log
  | stamped(Text)  // NAME.log-20270109, where a higher stamp is newer
  | numbered(Int)  // NAME.log.3, where a higher number is older
  | stray          // any other name, which says nothing of the file's age
  // a stamped file that's known to be older than the one with that number
  | stamped_before(Int, Text)

pub data LogName { label: Text, rank: Rank }

// A longer number is a date or a count of seconds.
const max_number_digits = 5

// Stamps' numbers are padded to this width, so that 9 sorts before 10.
const stamp_number_width = 24

const digits = ascii_set("0123456789")
const stamp_bytes = ascii_set("0123456789.-_:TZ")

// Returns none for a name that isn't a log's.
pub fn parse(name: Str) -> LogName? {
  // No rotation's suffix has an l, so the last one is in ".log".
  (before, some(after)) = name.cut_last('l') else return none
  label = try before.strip_suffix(".")
  if label.is_empty() { return none }
  LogName { label, rank: try parse_rank(try after.strip_prefix("og")) }
}

fn parse_rank(suffix: Str) -> Rank? {
  if suffix.is_empty() { return :live }
  parse_old_rank(without_gz(suffix))
}

fn parse_old_rank(suffix: Str) -> Rank? {
  if suffix.bytes is not ['.' | '-' | '_', '0'..='9', ..] { return none }
  if suffix.skip(0, stamp_bytes) < suffix.size { return none }

  if suffix.strip_prefix(".") is some(number) and number.size <= max_number_digits {
    if number.parse_digits(10) is some(n) { return :numbered(n) }
  }

  :stamped(sortable(suffix))
}

fn sortable(stamp: Str) -> Text {
  var key = "", at = 0
  while at < stamp.size {
    end = stamp.skip(at, digits)
    if end > at { key.add(stamp[at..end].pad_start(stamp_number_width, '0')) }
    at = end + 1
  }

  key
}

pub table Rank.is_older_than(self, other: Rank) -> Bool {
  :live                 | _                     => false
  _                     | :live                 => true
  _                     | :stray                => false
  :stray                | _                     => true
  :numbered(a)          | :numbered(b)          => a > b
  :stamped(a)           | :stamped(b)           => a < b
  _                     | :stamped(_)           => true
  :stamped(_)           | _                     => false
  :stamped_before(a, _) | :numbered(b)          => a >= b
  :numbered(a)          | :stamped_before(b, _) => a > b
  :stamped_before(a, x) | :stamped_before(b, y) => a > b or (a == b and x < y)
}

// Reads any name as one of this log's.
pub fn parse_as(label: Str, name: Str) -> LogName {
  if parse(name) is some(parsed) and parsed.label == label { return parsed }
  LogName { label, rank: :stray }
}

// Such a file is a new one, and is never read, so it can't be a log's file under another name.
pub fn has_other_compression(name: Str) -> Bool {
  name.cut_last('.').1 is some("bz2" | "xz" | "zst" | "lz4" | "zip")
}

pub fn is_gzipped(name: Str) -> Bool { name.ends_with(".gz") }

pub fn without_gz(name: Str) -> Str { name.trim_suffix(".gz") }

pub fn live_name(label: Str) -> Text { "{label}.log" }

// Returns the name that a numbered rotation would give this file next.
pub fn LogName.next_name(self) -> Text? {
  match @rank {
    :live => "{@label}.log.1"
    :numbered(n) => "{@label}.log.{n + 1}"
    :stamped(_) | :stamped_before(_, _) | :stray => none
  }
}
