// Generated floors, from CSV text to the finished report.
import random
import ./floor { Floor }

type Serial = a | b | c
type StageName = servo | final

type Step =
  | pass(StageName, in_other_slot: Bool)
  | fail(StageName, in_other_slot: Bool)
  | rework(StageName)
  | scrap

data Row { serial: Serial, step: Step }
type Rows = List<Row> where it.size <= 40

const stages: List<Text> = ["servo", "final"]

fn csv_line(row: Row, minute: Int) -> Text {
  cells = match row.step {
    :pass(stage, is_other) => "{stage.name},T1,{Int(is_other)},pass,"
    :fail(stage, is_other) => "{stage.name},T1,{Int(is_other)},fail,E{minute % 2}"
    :rework(stage) => "{stage.name},,,rework,"
    :scrap => ",,,scrap,"
  }

  "2027-01-06 08:{minute.zero_pad(2)}:00,{row.serial.name},{cells}"
}

fn report_of(log: [Text], lot_rows: [Text]) -> Text {
  var records = Floor.new(stages)
  records.read_log("time,serial,stage,station,slot,result,failure_code\n{log.join("\n")}")
  records.read_lots("serial,component,lot\n{lot_rows.join("\n")}")
  morning_report(stages, records.into_drives(), Minimums { drives: 1, retests: 1 }, true, "")
}

// The model walks each drive down the line, a step at a time.
data Walk {
  first: List<Bool?> = [none, none],
  cleared: [Bool; 2] = [false, false],
  is_scrapped: Bool = false,
}

fn Walk.take_step(edit self, step: Step) {
  match step {
    :pass(stage, _) => {
      @first[Int(stage)] = @first[Int(stage)] else true
      if not @is_scrapped { @cleared[Int(stage)] = true }
    }
    :fail(stage, _) => {
      @first[Int(stage)] = @first[Int(stage)] else false
      @cleared[Int(stage)] = false
    }
    :rework(stage) => for later in Int(stage)..2 { @cleared[later] = false }
    :scrap => @is_scrapped = true
  }
}

// The counts in a row of the yield table, without its percentages.
fn counts_in(report: Str, name: Str) -> Text {
  line = report.lines().first_where(line => line.starts_with(name)) else panic("the row is there")
  line.trim_prefix(name).words().filter(word => word != "-" and not word.ends_with("%")).join(" ")
}

test "the yield table agrees with walking each drive down the line" (rows: Rows) {
  var by_serial = Map<Serial, Walk>()
  for row in rows {
    by_serial.get_or_insert(row.serial, Walk {}).take_step(row.step)
  }

  walks = by_serial.values()
  report = report_of(List.filled_by(rows.size, at => csv_line(rows[at], at)), [])

  for stage, name in stages {
    entered = walks.filter(walk => walk.first[stage] is not none)
    first = entered.count(walk => walk.first[stage] == true)
    passed = entered.count(walk => walk.cleared[stage])
    scrapped = entered.count(walk => walk.is_scrapped and not walk.cleared[stage])
    expect counts_in(report, name)
      == "{entered.size} {first}/{entered.size} {passed} {scrapped} {entered.size - passed - scrapped}"
  }

  first = walks.count(walk => walk.first.all(result => result == true))
  missed = walks.count(walk => walk.first.any(result => result == false))
  scrapped = walks.count(walk => walk.is_scrapped)
  passed = walks.count(walk => not walk.is_scrapped and walk.cleared == [true, true])
  expect counts_in(report, "Whole line")
    == "{walks.size} {first}/{first + missed} {passed} {scrapped} {walks.size - passed - scrapped}"
}

test "shuffled and repeated rows give the same report, even if times tie" (rows: Rows, seed: u32) {
  var rng = random.new(seed)
  log = rows.map(row => csv_line(row, rng.below(4)))
  lot_rows: List<Text> = ["a,heads,H1", "b,heads,H2", "c,heads,H1", "c,heads,H3", "a,media,M1"]

  var mixed_log = log + log.filter(_ => rng.below(2) == 0), mixed_lots = lot_rows + lot_rows
  rng.shuffle(edit mixed_log)
  rng.shuffle(edit mixed_lots)
  expect report_of(mixed_log, mixed_lots) == report_of(log, lot_rows)
}
