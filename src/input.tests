const two_intervals: List<Interval> = [
  Interval { start: 0.0, live: 9.5, count: 1200 },
  Interval { start: 10.0, live: 9.5, count: 0 },
]

test "fields are separated by commas or by blanks" {
  text = each(
    "0,9.5,1200\n10,9.5,0\n",
    "0 9.5 1200\n  10\t9.5   0",
    "\u{feff}Start, Live, Count\r\n0, 9.5, 1.2e3\r\n1e1, 9.5, 0.0\r\n",
    "# run 7, shelf 2\nstart live count\n\n0 9.5 1200  # door open, briefly\n10 9.5 0\n\n",
  )
  expect parse(text).intervals == two_intervals
}

test "a comment needn't be UTF-8" {
  expect parse(concat(["0 9.5 1200 # 5 ", [0xb5], "s\n10 9.5 0"])).intervals == two_intervals
}

test "a rejected line is named, counting comments and blank lines" {
  (line, reason) = each(
    ("10 0 5", "the live time must be above zero"),
    ("10 1 -5", "the count is negative"),
    ("9 1 5", "the interval starts before the previous one ends"),
    ("-5 1 5", "the interval doesn't start after the previous one starts"),
    ("10 1", "expected three numbers: start, live, count"),
    (
      "10 1 5\r11 1 5",
      "there's a carriage return within the line, but lines must end with LF or CR LF",
    ),
    ("10,1,5,", "expected three numbers: start, live, count"),
    ("nan 1 5", "the start time isn't a number"),
    ("start live count", "the start time isn't a number"),
    ("10,,5", "the live time isn't a number"),
    ("10 inf 5", "the live time isn't a number"),
    ("10 1 5.5", "the count isn't a whole number that fits in 64 bits"),
    ("10 1 1e19", "the count isn't a whole number that fits in 64 bits"),
  )
  expect parse("# run 7\n0 10 9\n\n{line}\n20 0 -1\n") fails RejectedLine { number: 4, reason }
}

test "a header with the columns in another order is rejected" {
  expect parse("start,count,live\n0,100,10\n") fails RejectedLine { number: 1, .. }
}

test "damage to one line is never blamed on an earlier one" (position: u8, byte: u8) {
  var line = copy "10, 9.5, 800".bytes
  line[Int(position) % line.size] = byte
  _ = parse(concat(["0, 9.5, 1200\n", line])) catch e {
    expect e.number >= 2
    return
  }
}

type Line = blank | comment | spaced(Count) | with_commas(Count) | no_live_time | negative | words
type Count = Int where it >= 0

test "each data line becomes an interval, until the first bad line is named" (lines: List<Line>) {
  var text = "", intervals = List<Interval>(), first_bad: Int? = none
  for i, line in lines {
    (start, live) = (F64(i) / 10.0 - 0.5, 0.1)
    text += match line {
      :blank => " \t\r\n"
      :comment => "# {start}, {live}, 7\n"
      :spaced(count) => "{start} {live}\t{count} # door open, briefly\n"
      :with_commas(count) => "{start},{live} , {count}\r\n"
      :no_live_time => "{start} 0 7\n"
      :negative => "{start} {live} -7\n"
      :words => "power cut here\n"
    }

    match line {
      :blank | :comment => {}
      :spaced(count) | :with_commas(count) => intervals.push(Interval { start, live, count })
      :no_live_time | :negative | :words => first_bad = first_bad else i + 1
    }

    if first_bad is some(number) {
      expect parse(text) fails RejectedLine { number, .. }
    } else {
      expect parse(text).intervals == intervals
    }
  }
}

test "a count that isn't UTF-8 is rejected" {
  expect parse(concat(["0 9.5 12", [0xb5]])) fails RejectedLine { number: 1, .. }
}

test "a comment can't hide the intervals that follow a lone carriage return" {
  text = "0 10 7000\n10 10 4000\n20 10 2100\n# second run\r30 10 1030\r40 10 500\r"
  expect parse(text) fails RejectedLine { number: 4, .. }
}

table Ending | bytes: Str {
  lf         | "\n"
  cr_lf      | "\r\n"
  cr_cr_lf   | "\r\r\n"
  cr         | "\r"
}

test "with any mix of line endings, no interval goes missing" (lines: List<(Bool, Ending)>) {
  var text = ""
  for i, (has_comment, ending) in lines {
    text += "{i} 1 7{if has_comment { " # door open" } else { "" }}{ending.bytes}"
  }

  // A lone carriage return is harmless at the very end.
  if lines.find_where(line => line.1 == :cr) is some(i) and i + 1 < lines.size {
    expect parse(text) fails RejectedLine { number: i + 1, .. }
  } else {
    expect parse(text).intervals.size == lines.size
  }
}
