// Reads a series from text that has a start time, a live time and a count on each line.
import decimal
import ./format {
  fields_of, interval_of, intervals_on, is_first_bad, is_good_until, lines_of, names_columns,
}
import ./series { Interval, Series }

// Lines count from 1, and blank lines and comments count too.
pub data RejectedLine { number: Int, reason: Text }

table Malformed | message: Str {
  ending        | "there's a carriage return within the line, but lines must end with LF or CR LF"
  fields        | "expected three numbers: start, live, count"
  start         | "the start time isn't a number"
  live          | "the live time isn't a number"
  count         | "the count isn't a whole number that fits in 64 bits"
}

const byte_order_mark = "\u{feff}"

// This takes bytes so that a comment may be in any encoding.
pub fn parse(input: [u8]) -> Series {
  spec lines = lines_of(input)

  // Every data line becomes an interval, in order, and nothing else does.
  claim if succeeds {
    is_good_until(lines, lines.size) and identical(result.intervals, intervals_on(lines))
  }

  claim if fails rejected { is_first_bad(lines, rejected.number) }
  claim never panics

  var series = Series(), number = 0
  for line in (input.strip_prefix(byte_order_mark) else input).split('\n') {
    invariant 0 <= number <= lines.size and _rest.remaining() == lines[number..]
    invariant is_good_until(lines, number)
    invariant identical(series.intervals, intervals_on(lines[..number]))

    number += 1
    if line.trim().has('\r') {
      fail RejectedLine { number, reason: Malformed.ending.message }
    }

    fields = split_fields(line)
    if fields.is_empty() or (series.intervals.is_empty() and is_header(fields)) { continue }

    interval = parse_interval(fields) catch e { fail RejectedLine { number, reason: e.message } }
    series.add(interval) catch e { fail RejectedLine { number, reason: e.message } }
  }

  series
}

fn split_fields(line: [u8]) -> List<[u8]> {
  claim result == fields_of(line)

  (content, _) = line.cut('#')
  if content.has(',') {
    content.split(',').map(field => field.trim())
  } else {
    content.words().list()
  }
}

// Only these names will do, since any others might be for columns in another order.
fn is_header(fields: [[u8]]) -> Bool {
  claim result == names_columns(fields)

  [start, live, count] = fields else return false
  start.equals_no_case_ascii("start")
    and live.equals_no_case_ascii("live")
    and count.equals_no_case_ascii("count")
}

fn parse_interval(fields: [[u8]]) -> Interval {
  claim succeeds == (interval_of(fields) is not none)
  claim if succeeds { identical(interval_of(fields), some(result)) }

  [start, live, count] = fields else fail Malformed.fields
  Interval {
    start: start.to_float() else fail Malformed.start,
    live: live.to_float() else fail Malformed.live,
    count: parse_count(count) else fail Malformed.count,
  }
}

fn parse_count(field: [u8]) -> Int? { decimal.read(try field.utf8(), 0) }
