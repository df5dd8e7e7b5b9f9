// Says what an input's text means, for the claims on the code that reads it. None of this is built.
import decimal
import ./series { Interval, may_come_after }

// A byte order mark is no part of the first line.
pub spec fn lines_of(input: [u8]) -> [List<u8>] {
  (input.strip_prefix([0xef, 0xbb, 0xbf]) else input).parts('\n')
}

pub spec fn fields_of(line: [u8]) -> [List<u8>] {
  content = line[..line.find_or_end('#')]
  if content.has(',') { content.parts(',').map(field => field.trim()) } else { content.word_list() }
}

pub spec fn names_columns(fields: [List<u8>]) -> Bool {
  fields.size == 3
    and fields[0].equals_no_case_ascii("start")
    and fields[1].equals_no_case_ascii("live")
    and fields[2].equals_no_case_ascii("count")
}

pub spec fn interval_of(fields: [List<u8>]) -> Interval? {
  if fields.size != 3 { return none }
  Interval {
    start: try time_in(fields[0]),
    live: try time_in(fields[1]),
    count: try count_in(fields[2]),
  }
}

// No real input has a field that's too long for std's readers, but a proof's lists have no limit.
spec fn time_in(field: [u8]) -> F64? {
  if field.size <= Size.max_items() { field.to_float() } else { none }
}

spec fn count_in(field: [u8]) -> Int? {
  if field.size <= Size.max_items() and field.utf8() is some(text) {
    decimal.read(text, 0)
  } else {
    none
  }
}

pub spec fn intervals_on(lines: [List<u8>]) -> [Interval] {
  last = lines.last() else return []
  earlier = intervals_on(lines[..lines.size - 1])
  if not names_columns(fields_of(last)) and interval_of(fields_of(last)) is some(interval) {
    earlier + [interval]
  } else {
    earlier
  }
}

// A good line is blank, a header above all the data, or an interval that may come next. It has
// no carriage return within its text, since an editor would show what follows as another line.
spec fn is_good(above: [List<u8>], line: [u8]) -> Bool {
  if line.trim().has('\r') { return false }

  fields = fields_of(line)
  if names_columns(fields) { return intervals_on(above).size == 0 }
  fields.size == 0
    or (interval_of(fields) is some(interval) and may_come_after(intervals_on(above), interval))
}

pub spec fn is_good_until(lines: [List<u8>], end: Int) -> Bool {
  every i in 0..min(end, lines.size) { is_good(lines[..i], lines[i]) }
}

// Line numbers count from 1.
pub spec fn is_first_bad(lines: [List<u8>], number: Int) -> Bool {
  1 <= number <= lines.size
    and is_good_until(lines, number - 1)
    and not is_good(lines[..number - 1], lines[number - 1])
}
