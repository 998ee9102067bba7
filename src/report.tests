// Generated floors, from CSV text to the finished report.
import random
import ./scopes { GivenTime }
import ./tests/helpers/histories { batch, built_with, rework, with_parts }
import ./tests/helpers/reports { Export, lot_notes, report_on, stages }

type Serial = a | b | c
type StageName = servo | final

type Step =
  | pass(StageName, in_other_slot: Bool)
  | fail(StageName, in_other_slot: Bool)
  | rework(StageName)
  | swap(is_media: Bool)
  | scrap

data Row { serial: Serial, step: Step }
type Rows = List<Row> where it.size <= 40

const any_sample = Request {
  stages,
  minimums: Minimums { drives: 1, retests: 1 },
  lists_all_lots: true,
}

// A swap goes in the lots file, and any other step in the log.
fn add_row(edit files: Export, row: Row, minute: Int) {
  time = "2027-01-06 08:{minute.zero_pad(2)}:00"
  cells = match row.step {
    :pass(stage, is_other) => "{stage.name},T1,{Int(is_other)},pass,"
    :fail(stage, is_other) => "{stage.name},T1,{Int(is_other)},fail,E{minute % 2}"
    :rework(stage) => "{stage.name},,,rework,"
    :scrap => ",,,scrap,"
    :swap(is_media) => {
      files.lots.push("{row.serial.name},{if is_media { "media" } else { "heads" }},H1,{time}")
      return
    }
  }

  files.log.push("{time},{row.serial.name},{cells}")
}

// The model walks each drive down the line, a step at a time.
data Walk {
  first: List<Bool?> = [none, none],
  cleared: [Bool; 2] = [false, false],
  is_scrapped: Bool = false,
}

fn Walk.take_step(edit self, step: Step) {
  match step {
    :pass(stage, _) => {
      @first[Int(stage)] = @first[Int(stage)] else true
      if not @is_scrapped { @cleared[Int(stage)] = true }
    }
    :fail(stage, _) => {
      @first[Int(stage)] = @first[Int(stage)] else false
      @cleared[Int(stage)] = false
    }
    :rework(stage) => for later in Int(stage)..2 { @cleared[later] = false }
    :swap(_) => @cleared[1] = false
    :scrap => @is_scrapped = true
  }
}

// The counts in a row of the yield table, without its percentages.
fn counts_in(report: Str, name: Str) -> Text {
  line = report.lines().first_where(line => line.starts_with(name)) else panic("the row is there")
  line.trim_prefix(name).words().filter(word => word != "-" and not word.ends_with("%")).join(" ")
}

test "the yield table agrees with walking each drive down the line" (rows: Rows) {
  var by_serial = Map<Serial, Walk>()
  for row in rows {
    by_serial.get_or_insert(row.serial, Walk {}).take_step(row.step)
  }

  walks = by_serial.values()
  var files = Export {}
  for at, row in rows { add_row(edit files, row, minute: at) }
  report = files.report(any_sample)

  for stage, name in stages {
    entered = walks.filter(walk => walk.first[stage] is not none)
    first = entered.count(walk => walk.first[stage] == true)
    passed = entered.count(walk => walk.cleared[stage])
    scrapped = entered.count(walk => walk.is_scrapped and not walk.cleared[stage])
    expect counts_in(report, name)
      == "{entered.size} {first}/{entered.size} {passed} {scrapped} {entered.size - passed - scrapped}"
  }

  first = walks.count(walk => walk.first.all(result => result == true))
  missed = walks.count(walk => walk.first.any(result => result == false))
  scrapped = walks.count(walk => walk.is_scrapped)
  passed = walks.count(walk => not walk.is_scrapped and walk.cleared == [true, true])
  expect counts_in(report, "Whole line")
    == "{walks.size} {first}/{first + missed} {passed} {scrapped} {walks.size - passed - scrapped}"
}

// How a drive stands after these rows, or none if it isn't in the log yet.
fn walk_after(rows: [Row], serial: Serial) -> Walk? {
  own = rows.filter(row => row.serial == serial)
  if own.all(row => row.step is :swap(_)) { return none }

  var walk = Walk {}
  for row in own { walk.take_step(row.step) }
  walk
}

// The last column of these is the line's.
fn Walk.first_results(self) -> List<Bool?> {
  on_line: Bool? = if @first.has(false) { false } else if @first.has(none) { none } else { true }
  @first + [on_line]
}

fn Walk.standing(self, column: Int) -> Str {
  if column < 2 and @first[column] is none { return "untested" }
  is_passed = if column < 2 {
    @cleared[column]
  } else {
    @cleared == [true, true] and not @is_scrapped
  }

  if is_passed { "passed" } else if @is_scrapped { "scrapped" } else { "in progress" }
}

test "a period's yield table is what changes between its start and its end" (
  rows: Rows,
  seed: u32,
) {
  var rng = random.new(seed), files = Export {}
  for at, row in rows { add_row(edit files, row, minute: at) }
  start = rng.below(rows.size + 1)
  end = start + 1 + rng.below(rows.size + 1 - start)
  report = files.report(any_sample, Scope {
    start: GivenTime.parse("2027-01-06 08:{start.zero_pad(2)}"),
    end: GivenTime.parse("2027-01-06 08:{end.zero_pad(2)}"),
  })

  for column, name in stages + ["Whole line"] {
    var firsts = List<Bool>(), standings = List<Text>(), left_out = 0
    for serial in Serial.all {
      now = walk_after(rows.first_items(end), serial) else continue
      was = walk_after(rows[..start], serial) else Walk {}
      if was.first_results()[column] is none and now.first_results()[column] is some(is_pass) {
        firsts.push(is_pass)
      }

      standing = now.standing(column)
      if standing != "in progress" and standing == was.standing(column) {
        left_out += 1
      } else {
        standings.push(standing)
      }
    }

    counts =
      ["passed", "scrapped", "in progress"].map(kind => standings.count(other => other == kind))
    expect counts_in(report, name)
      == "{standings.size} {firsts.count(is_pass => is_pass)}/{firsts.size} {counts[0]} {counts[1]} {counts[2]}"
    if column == 2 { expect report.contains("\nLeft out: {left_out} drive") }
  }
}

test "shuffled and repeated rows give the same report, even if times tie" (rows: Rows, seed: u32) {
  var rng = random.new(seed)
  var files = Export {
    lots: ["a,heads,H1,", "b,heads,H2,", "c,heads,H1,", "c,heads,H3,", "a,media,M1,"],
  }

  for row in rows { add_row(edit files, row, minute: rng.below(4)) }

  var mixed = Export {
    log: files.log + files.log.filter(_ => rng.below(2) == 0),
    lots: files.lots + files.lots,
  }

  rng.shuffle(edit mixed.log)
  rng.shuffle(edit mixed.lots)
  expect mixed.report(any_sample) == files.report(any_sample)
}

test "a name can't add a line to a held-back note" {
  all = built_with("H\n1", batch(30, :unconfirmed, "T\n1"))
    + built_with("H2", batch(30, :passed, "T\n1") + batch(1, :passed, "T2"))
  expect lot_notes(all).map(line => line.ends_with("1.")) == [true]
}

test "a name can't add a line to a caution" {
  all = with_parts("H\n1", "M\n1", batch(30, :unconfirmed))
    + with_parts("H2", "M2", batch(30, :passed))
  expect lot_notes(all).map(line => line.ends_with("1.")) == [true, true]
}

test "what's left out gets a line each, whatever its name, with commas in its counts" {
  all = built_with("H\n1", batch(1000, :unconfirmed, "T\n1", "9\n9")) + batch(30, :passed, "T\n1")
  lines = report_on(all).lines()
  expect lines.any(line => line.starts_with("Needs retests") and line.ends_with(" 1,000 of 1,000."))
  expect lines.any(line => line.starts_with("Not judged") and line.ends_with(" left out."))
}

test "a failure with no code is ranked under a name" {
  files = Export { log: ["2027-01-06 08:00,a,servo,T1,1,fail,"] }
  expect files.report(any_sample).contains("\n(no code)  servo  ")
}
