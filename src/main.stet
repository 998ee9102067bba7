// The command line: reads the files that it names, and prints the report.
import cli
import io
import system
import unicode
import ./floor { BadRow, Floor }
import ./report
import ./scopes { GivenTime, Scope }
import ./times
import ./verdicts { Minimum, Minimums }

const max_trend_rows = 1000

// Prints the morning yield report for a hard drive test line.
data Options {
  logs: Files,  // CSV with the columns time, serial, stage, station, slot, result, failure_code
  lots: List<cli.File>,  // CSV with the columns serial, component, lot, and perhaps swapped_in
  stages: StageList,  // the line's stages in order, with commas between them
  start: Time?,  // count from this time on, keeping earlier history to tell which are retests
  end: Time?,  // the floor as it stood at this time, ignoring all that happened from then on
  // add a first-attempt trend, with a row for each shift or day of this many hours
  hours: Hours?,
  since: Time?,  // only the drives that started at this time or later, as in "2027-01-06 06:00"
  min_drives: Minimum = 30,  // the fewest drives in a suspect lot, or in a comparison group
  min_retests: Minimum = 5,  // the fewest retests that can name a slot, or speak for other rejects
  all_lots: Bool,  // list every lot's comparison, and not only the suspects'
  by_tester: Bool,  // add each tester's first-attempt yield, beside that of its stage's others
}

Options is cli.Cli {
  logs as "LOG",
  stages as "--stages NAMES",
  start as "--from TIME",
  end as "--to TIME",
  hours as "--every HOURS",
  since as "--since TIME"
}

type Files = List<cli.File> where it.size > 0
type StageList = Text where is_stage_list(it), "has a name that's empty or repeated"
type Hours = Int where it >= 1, "has to be at least 1"

type Time = times.NotTooEarly
  where GivenTime.parse(it) is not none, "has to be a time such as 2027-01-06T06:00"

type Failure = unreadable(Text) | bad_data(Text)

fn stage_names(list: Str) -> List<Text> { list.split(',').map(name => "{unicode.trim(name)}") }

fn is_stage_list(list: Str) -> Bool {
  names = stage_names(list)
  names.all(name => not name.is_empty()) and Set.of(names).size == names.size
}

fn given(option: Time?) -> GivenTime? {
  GivenTime.parse(try option) else panic("the option's type checked it")
}

fn read_file(file: cli.File, parse: fn(Str) fails BadRow) {
  text = io.read_text(file.path()) catch e { fail Failure.unreadable(e.unquoted()) }
  parse(text) catch bad {
    fail Failure.bad_data("{file.text()}, line {bad.line}: {bad.problem}")
  }
}

fn Options.scope(self) -> Scope {
  scope = Scope {
    start: given(@start),
    end: given(@end),
    since: given(@since),
    shift_length: @hours.map(hours => 1h * hours),
  }

  if scope.start is some(start) and scope.end is some(end) and start.moment >= end.moment {
    fail cli.invalid("drive-yield", "--from has to be before --to")
  }

  if @hours is not none {
    shifts =
      scope.shifts() else fail cli.invalid("drive-yield", "--every needs both --from and --to")
    if shifts.count() > max_trend_rows {
      fail cli.invalid("drive-yield", "--every would give over {max_trend_rows} rows")
    }
  }

  scope
}

fn make_report(options: Options, scope: Scope) -> Text {
  stages = stage_names(options.stages)
  var records = Floor.new(stages)
  for file in options.logs { read_file(file, text => records.read_log(text)) }
  for file in options.lots { read_file(file, text => records.read_lots(text)) }

  report.morning_report(scope.select(records.into_drives()), report.Request {
    stages,
    minimums: Minimums { drives: options.min_drives, retests: options.min_retests },
    lists_all_lots: options.all_lots,
    lists_testers: options.by_tester,
  })
}

fn report_error(exit_code: u8, message: Str) -> u8 {
  io.report(exit_code, "drive-yield: {system.unquoted_line(message)}")
}

fn main() -> u8 {
  options = cli.read<Options>("drive-yield") catch e { return cli.report(e) }
  scope = options.scope() catch e { return cli.report(e) }
  text = make_report(options, scope) catch failure {
    return match failure {
      :bad_data(message) => report_error(1, message)
      :unreadable(message) => report_error(2, message)
    }
  }

  io.with_stdout(add => add(text)) catch e {
    return report_error(3, "the report is incomplete: {e.text()}")
  }

  0
}
