// Reads a series from text that has a start time, a live time and a count on each line.
import decimal
import ./series { Interval, Series }

// Lines count from 1, and blank lines and comments count too.
pub data RejectedLine { number: Int, reason: Text }

table Malformed | message: Str {
  fields        | "expected three numbers: start, live, count"
  start         | "the start time isn't a number"
  live          | "the live time isn't a number"
  count         | "the count isn't a whole number that fits in 64 bits"
}

const byte_order_mark = "\u{feff}"
const header: List<Text> = ["start", "live", "count"]

// This takes bytes so that a comment may be in any encoding.
pub fn parse(input: [u8]) -> Series {
  var series = Series(), number = 0
  for line in (input.strip_prefix(byte_order_mark) else input).split('\n') {
    number += 1
    fields = split_fields(line)
    if fields.is_empty() or (series.intervals.is_empty() and is_header(fields)) { continue }

    interval = parse_interval(fields) catch e { fail RejectedLine { number, reason: e.message } }
    series.add(interval) catch e { fail RejectedLine { number, reason: e.message } }
  }

  series
}

fn split_fields(line: [u8]) -> List<[u8]> {
  (content, _) = line.cut('#')
  if content.has(',') {
    content.split(',').map(field => field.trim())
  } else {
    content.words().list()
  }
}

// Only these names will do, since any others might be for columns in another order.
fn is_header(fields: [[u8]]) -> Bool {
  fields.map(field => field.utf8_lossy().lower_ascii()) == header
}

fn parse_interval(fields: [[u8]]) -> Interval {
  [start, live, count] = fields else fail Malformed.fields
  Interval {
    start: start.to_float() else fail Malformed.start,
    live: live.to_float() else fail Malformed.live,
    count: decimal.read(count.utf8_lossy(), 0) else fail Malformed.count,
  }
}
