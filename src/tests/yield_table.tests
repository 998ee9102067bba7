// How drives are counted in the heading and the yield table.
import random
import server/scenarios { run_command, write_file }
import /src/main { with_tool }
import /src/scopes { GivenTime, Scope }
import ./helpers/reports { Export, header, stages }
import ./helpers/steps { Row, Rows, Serial, Step, add_row, any_sample }

test "a drive whose heads were swapped has to pass the last stage again" with scenarios {
  expected = """
    5 drives: 3 passed, 0 scrapped, 2 in progress

    YIELD
    Stage       Drives  First attempt  Passed  Scrapped  In progress   Final
    servo            5     5/5 100.0%       5         0            0  100.0%
    final            5     5/5 100.0%       3         0            2  100.0%
    Whole line       5     5/5 100.0%       3         0            2  100.0%
    """
  var log = "{header}2027-01-06 13:00,D3,final,F1,2,pass,\n"
  var lots = "serial,component,lot,swapped_in\n"
  for drive in 0..5 {
    log.add("2027-01-06 06:00,D{drive},servo,S1,1,pass,\n")
    log.add("2027-01-06 08:00,D{drive},final,F1,1,pass,\n")
    lots.add("D{drive},heads,H1,\n")
  }

  for drive, time in ["11:00", "08:00", "07:00", "11:00"] {
    lots.add("D{drive},heads,H2,2027-01-06 {time}\n")
  }

  with_tool(() => {
    write_file("log", log)
    write_file("lots", lots)
    expect run_command("--stages servo,final --lots lots log").stdout.contains(expected)
  })
}

test "a drive that's built but not yet tested is in progress" with scenarios {
  with_tool(() => {
    write_file("lots", "serial,component,lot\nA,heads,H1\nE,heads,H1\nE,media,M1\n")
    expect run_command("--stages servo,final --lots lots monday tuesday").stdout
      .contains("\n5 drives: 2 passed, 1 scrapped, 2 in progress\n")
  })
}

// The model walks each drive down the line, a step at a time.
data Walk {
  first: List<Bool?> = [none, none],
  cleared: [Bool; 2] = [false, false],
  is_scrapped: Bool = false,
}

fn Walk.take_step(edit self, step: Step) {
  match step {
    :pass(stage, _) => {
      @first[Int(stage)] = @first[Int(stage)] else true
      if not @is_scrapped { @cleared[Int(stage)] = true }
    }
    :fail(stage, _) => {
      @first[Int(stage)] = @first[Int(stage)] else false
      @cleared[Int(stage)] = false
    }
    :rework(stage) => for later in Int(stage)..2 { @cleared[later] = false }
    :swap(_) => @cleared[1] = false
    :scrap => @is_scrapped = true
  }
}

// The counts in a row of the yield table, without its percentages.
fn counts_in(report: Str, name: Str) -> Text {
  line = report.lines().first_where(line => line.starts_with(name)) else panic("the row is there")
  line.trim_prefix(name).words().filter(word => word != "-" and not word.ends_with("%")).join(" ")
}

test "the yield table agrees with walking each drive down the line" (rows: Rows) {
  var by_serial = Map<Serial, Walk>()
  for row in rows {
    by_serial.get_or_insert(row.serial, Walk {}).take_step(row.step)
  }

  walks = by_serial.values()
  var files = Export {}
  for at, row in rows { add_row(edit files, row, minute: at) }
  report = files.report(any_sample)

  for stage, name in stages {
    entered = walks.filter(walk => walk.first[stage] is not none)
    first = entered.count(walk => walk.first[stage] == true)
    passed = entered.count(walk => walk.cleared[stage])
    scrapped = entered.count(walk => walk.is_scrapped and not walk.cleared[stage])
    expect counts_in(report, name)
      == "{entered.size} {first}/{entered.size} {passed} {scrapped} {entered.size - passed - scrapped}"
  }

  first = walks.count(walk => walk.first.all(result => result == true))
  missed = walks.count(walk => walk.first.any(result => result == false))
  scrapped = walks.count(walk => walk.is_scrapped)
  passed = walks.count(walk => not walk.is_scrapped and walk.cleared == [true, true])
  expect counts_in(report, "Whole line")
    == "{walks.size} {first}/{first + missed} {passed} {scrapped} {walks.size - passed - scrapped}"
}

// How a drive stands after these rows, or none if it isn't in the log yet.
fn walk_after(rows: [Row], serial: Serial) -> Walk? {
  own = rows.filter(row => row.serial == serial)
  if own.all(row => row.step is :swap(_)) { return none }

  var walk = Walk {}
  for row in own { walk.take_step(row.step) }
  walk
}

// The last column of these is the line's.
fn Walk.first_results(self) -> List<Bool?> {
  on_line: Bool? = if @first.has(false) { false } else if @first.has(none) { none } else { true }
  @first + [on_line]
}

fn Walk.standing(self, column: Int) -> Str {
  if column < 2 and @first[column] is none { return "untested" }
  is_passed = if column < 2 {
    @cleared[column]
  } else {
    @cleared == [true, true] and not @is_scrapped
  }

  if is_passed { "passed" } else if @is_scrapped { "scrapped" } else { "in progress" }
}

test "a period's yield table is what changes between its start and its end" (
  rows: Rows,
  seed: u32,
) {
  var rng = random.new(seed), files = Export {}
  for at, row in rows { add_row(edit files, row, minute: at) }
  start = rng.below(rows.size + 1)
  end = start + 1 + rng.below(rows.size + 1 - start)
  report = files.report(any_sample, Scope {
    start: GivenTime.parse("2027-01-06 08:{start.zero_pad(2)}"),
    end: GivenTime.parse("2027-01-06 08:{end.zero_pad(2)}"),
  })

  for column, name in stages + ["Whole line"] {
    var firsts = List<Bool>(), standings = List<Text>(), left_out = 0
    for serial in Serial.all {
      now = walk_after(rows.first_items(end), serial) else continue
      was = walk_after(rows[..start], serial) else Walk {}
      if was.first_results()[column] is none and now.first_results()[column] is some(is_pass) {
        firsts.push(is_pass)
      }

      standing = now.standing(column)
      if standing != "in progress" and standing == was.standing(column) {
        left_out += 1
      } else {
        standings.push(standing)
      }
    }

    counts =
      ["passed", "scrapped", "in progress"].map(kind => standings.count(other => other == kind))
    expect counts_in(report, name)
      == "{standings.size} {firsts.count(is_pass => is_pass)}/{firsts.size} {counts[0]} {counts[1]} {counts[2]}"
    if column == 2 { expect report.contains("\nLeft out: {left_out} drive") }
  }
}
