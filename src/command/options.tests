// Options that are bad, or are repeated.
import server/scenarios { CommandResult, run_command, write_file }
import ./tool { blank_file, late_run, stopped, tube_file, with_tool }

test "a limit that's out of range is a usage error" with scenarios {
  limit = each("0.5", "1e13")
  with_tool(() => {
    expect run_command("counts --max-condition {limit}")
      == stopped(2, "--max-condition: must be from 1 to 1e12 (see --help)")
  })
}

test "a bad rate is a usage error" with scenarios {
  rate = each("-1", "-1e-9", "inf", "nan", "1e999", "Fit", "0.5/s", "")
  with_tool(() => {
    expect run_command("tube --background={rate}") == stopped(
      2,
      "--background must be a finite rate of zero or more, or the word fit (see --help)",
    )
  })
}

test "a time that isn't a finite number is a usage error, ahead of a bad series" with scenarios {
  time = each("noon", "inf", "-inf", "nan", "1e999", "5s", "1,5", "")
  with_tool(() => {
    for input in [late_run, "0 10 -1\n"] {
      result = run_command("--at={time}", input: input)
      expect result.exit_code == 2 and result.stdout == "" and result.stderr.contains("--at")
    }
  })
}

test "a blank can't go with a held rate, or be standard input" with scenarios {
  options =
    each("--background 0.5 --blank tube", "--blank tube --background 0", "--blank -", "--blank=-")
  with_tool(() => {
    result = run_command("tube {options}", input: "0 600 309\n")
    expect result.exit_code == 2 and result.stdout == "" and result.stderr.contains("--blank")
  })
}

test "a second blank is a usage error, ahead of a bad series" with scenarios {
  with_tool(() => {
    write_file("before.txt", "0 600 309\n")
    write_file("after.txt", "4000 300 141\n")
    for input in [tube_file.utf8_lossy(), "0 10 -1\n"] {
      result = run_command("--blank before.txt --blank after.txt", input: input)
      expect result.exit_code == 2 and result.stdout == "" and result.stderr.contains("--blank")
    }
  })
}

test "any other option that's repeated takes its last value" with scenarios {
  (first, last) = each(
    ("--at 60", "--at -120"),
    ("--max-condition 2", "--max-condition 1000"),
    ("--background fit", "--background 0.5"),
    ("--background 0.5", "--background fit --blank blank"),
  )
  with_tool(() => {
    write_file("blank", blank_file)
    result = run_command("tube {first} {last}")
    expect result.exit_code == 0 and result == run_command("tube {last}")
  })
}

test "options that are repeated together each take their last value" with scenarios {
  with_tool(() => {
    stdout = """
      parameter        estimate  standard error  unit
      initial rate      3341.39            10.9  1/s
      half-life          152.59           0.491  s
      dead time     2.01121e-05        6.78e-07  s
      background              0            held  1/s

      The initial rate is the true rate at 600 s, without the background.
      The condition number is 373.2, and the limit is 500.
      The deviance is 1.85, with 5 degrees of freedom.

      start  live   count   expected  residual
        300    60  556807  556969.12     -0.22
        390    60  395295  394914.82      0.60
        480    60  274568  274652.02     -0.16
        570    60  188126  188335.27     -0.48
        660    60  127705  127858.72     -0.43
        750    60   86478   86199.64      0.95
        840    60   57848   57837.47      0.04
        930    60   38622   38681.94     -0.30

      """
    command = "- --background fit --at 0 --background 0 --at 600 --max-condition 500"
    expect run_command(command, input: late_run) == CommandResult { stdout }
  })
}

type BlankName = before | after
type Argument = blank(name: BlankName) | joined_blank(name: BlankName) | fit | at | limit

test "whatever the command line, every blank that it names is in the fit, or there's no fit" (
  arguments: [Argument?; 4],
) with scenarios {
  with_tool(() => {
    write_file("before", "0 600 309\n")
    write_file("after", "4000 300 141\n5000 100 47\n")
    var command = "tube", blanks = 0, counts_named = List<Text>()
    for argument in arguments.filter_map(each => each) {
      command += match argument {
        :blank(name) => " --blank {name.name}"
        :joined_blank(name) => " --blank={name.name}"
        :fit => " --background fit"
        :at => " --at 60"
        :limit => " --max-condition 1e5"
      }

      if argument is :blank(name) | :joined_blank(name) {
        blanks += 1
        counts_named.append(if name == :before { ["309"] } else { ["141", "47"] })
      }
    }

    result = run_command(command)
    if result.exit_code != 0 {
      expect blanks > 1 and result.exit_code == 2 and result.stdout == ""
      return
    }

    (_, rows) = result.stdout.cut_text("blank  live  count  expected  residual\n")
    expect (rows else "").lines().map(row => "{row.words().list()[2]}") == counts_named
  })
}

// main counts the words that name a blank, which is safe only while the parser refuses these.
test "--blank has no short form, and is never another option's value" with scenarios {
  options = each(
    "--bla blank",
    "-b blank",
    "--blank --blank",
    "--blank -- blank",
    "--at --blank",
    "--background --blank=blank",
    "--max-condition --blank",
  )
  with_tool(() => {
    for name in ["blank", "--blank", "--"] { write_file("./{name}", blank_file) }
    result = run_command("tube {options}")
    expect result.exit_code == 2 and result.stdout == "" and not result.stderr.contains("only once")
  })
}

test "a file that's called --blank isn't a second blank" with scenarios {
  with_tool(() => {
    write_file("blank", blank_file)
    write_file("--blank", tube_file)
    expect run_command("--blank blank -- --blank") == run_command("tube --blank blank")
    expect run_command("--blank=--blank tube").exit_code == 0
  })
}
