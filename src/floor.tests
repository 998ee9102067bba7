import random
import ./tests/helpers/histories { failing, minute, part_from, passing, rework }
import ./tests/helpers/reports { header }

fn read_drives(log: Str) -> List<Drive> {
  var floor = Floor.new(["servo", "final"])
  floor.read_log(log)
  floor.into_drives()
}

fn problem_in(log: Str) -> Text {
  _ = read_drives(log) catch bad { return "{bad.line}: {bad.problem}" }
  "no problem"
}

test "a drive's rows are gathered by its serial number" {
  rows = """
    2027-01-01T00:01:00Z,A,final,T1,1,fail,E1
    2027-01-01T00:01:00Z,B,servo,T1,2,pass,
    2027-01-01T00:02:00Z,A,servo,,,rework,
    2027-01-01T00:04:00Z,A,,,,scrap,
    2027-01-01T00:03:00Z,A,,,,scrap,
    """
  expect read_drives(header + rows) == [
    Drive {
      serial: "A",
      attempts: [failing(1, 1)],
      reworks: [rework(2)],
      scraps: [minute(4), minute(3)],
    },
    Drive { serial: "B", attempts: [passing(1, 0, "2")] },
  ]
}

test "a spreadsheet's export is read" {
  log = "\u{feff}Serial, Operator,Time,Stage,Station,Slot,Result,Failure_Code\r\n"
    + " A ,\"สมชาย, กะดึก\",2027-01-01 07:01:00,servo,T1,1,FAIL,\r\n,,,,,,,\r\n"
  expect read_drives(log) == [Drive { serial: "A", attempts: [failing(1, code: "")] }]
}

test "names are compared exactly, apart from the spaces around them" {
  rows = "2027-01-01T00:01:00Z,A,servo,T1,7,pass,\n"
    + "2027-01-01T00:02:00Z,\u{a0}A\u{3000},servo,T1,07,pass,\n"
    + "2027-01-01T00:03:00Z,a,servo,T1,7,pass,\n"
  expect read_drives(header + rows) == [
    Drive { serial: "A", attempts: [passing(1, slot: "7"), passing(2, slot: "07")] },
    Drive { serial: "a", attempts: [passing(3, slot: "7")] },
  ]
}

test "a row that can't be understood is refused" {
  at = header + "2027-01-06 08:00:00"
  expect problem_in("") == "1: there's no column named time"
  expect problem_in("time,serial,stage\n") == "1: there's no column named station"
  expect problem_in("{at},,servo,T1,1,pass,") == "2: serial is empty"
  expect problem_in("{at},A,servo,,1,pass,") == "2: station is empty"
  expect problem_in("{at},A,servo,T1,,fail,E1") == "2: slot is empty"
  expect problem_in("{at},A,burn,T1,1,pass,")
    == `2: stage is "burn", but has to be one of --stages (servo, final)`
  expect problem_in("{at},A,servo,T1,1,ok,")
    == `2: result is "ok", but has to be pass, fail, rework or scrap`
  expect problem_in("{at},A,servo,T1,1,pass,E1")
    == `2: failure_code is "E1", but has to be empty for a pass`
  expect problem_in("{header}soon,A,servo,T1,1,pass,").starts_with(`2: time is "soon", but`)
  expect problem_in("{at},A,servo") == "2: a row has a different number of cells than the header"
}

test "lots are joined to the log by serial number, and may have swap times" {
  var floor = Floor.new(["servo"])
  floor.read_log("{header}2027-01-01T00:01:00Z,A,servo,T1,1,pass,")
  floor.read_lots("serial,component,lot\nB,heads,H1\n")
  floor.read_lots("serial,component,lot,swapped_in\nA,heads,H1,\nA,heads,H2,2027-01-01T00:02:00Z")
  expect floor.into_drives() == [
    Drive {
      serial: "A",
      attempts: [passing(1)],
      parts: [part_from("H1"), part_from("H2", swapped_in: 2)],
    },
    Drive { serial: "B", parts: [part_from("H1")] },
  ]
}

test "a bad row of lots is refused" {
  var floor = Floor.new(["servo"])
  row = each(",heads,H1,", "A,,H1,", "A,heads,,", "A,heads,H1,soon")
  expect floor.read_lots("serial,component,lot,swapped_in\n{row}") fails BadRow { line: 2, .. }
}

test "the second header of two lots files that were joined isn't taken for a drive" {
  var floor = Floor.new(["servo"])
  expect floor.read_lots(
    "serial,component,lot\nA,heads,H1\nserial,component,lot\nB,heads,H1\n"
  ) fails BadRow { line: 3, problem: "the header is repeated, so give each export as its own file" }
}

// The column's name as a spreadsheet might spell it.
fn draw_heading(edit rng: random.Rng, column: Str) -> Text {
  spaces = ["", " ", "\u{a0}", "\u{3000}"]
  name = if rng.below(2) == 0 { column.upper_ascii() } else { "{column}" }
  "{spaces[rng.below(4)]}{name}{spaces[rng.below(4)]}"
}

// A header with these columns in any order.
fn draw_header(edit rng: random.Rng, columns: [Str]) -> Text {
  var names = columns.map(column => draw_heading(edit rng, column))
  rng.shuffle(edit names)
  "{["", "\u{feff}"][rng.below(2)]}{names.join(",")}\n"
}

test "joined exports are refused at the second header, however that's written" (seed: u32) {
  var rng = random.new(seed), floor = Floor.new(["servo"])
  refusal = BadRow {
    line: 3,
    problem: "the header is repeated, so give each export as its own file",
  }

  lots = "serial,component,lot\nA,heads,H1\n" + draw_header(edit rng, lot_columns)
  expect floor.read_lots(lots) fails refusal

  log = "{header}2027-01-06 08:00,A,servo,T1,1,pass,\n" + draw_header(edit rng, log_columns)
  expect floor.read_log(log) fails refusal
}

test "a row that only shares some words with the header is read" {
  var floor = Floor.new(["servo"])
  floor.read_lots("serial,component,lot\nserial,component,H1\n")
  expect floor.into_drives() == [Drive { serial: "serial", parts: [part_from("H1", "component")] }]
}

test "extra columns are ignored even if they share a name" {
  log = "{header.trim()},{each("temp,temp", "note,Note", " , ")}\n2027-01-01T00:01:00Z,A,servo,T1,1,pass,,x,y"
  expect read_drives(log) == [Drive { serial: "A", attempts: [passing(1)] }]
}

test "a no-break space in the header doesn't hide the swap times" {
  var floor = Floor.new(["servo"])
  floor.read_lots("serial,component,lot,swapped_in\u{a0}\nA,heads,H2,2027-01-01T00:02:00Z")
  expect floor.into_drives() == [Drive { serial: "A", parts: [part_from("H2", swapped_in: 2)] }]
}

// A file of one row, with these columns in any order among some extra ones.
fn draw_file(edit rng: random.Rng, columns: Str, row: Str) -> Text {
  names = columns.split(',').list()
  values = row.split(',').list()
  var cells = List.filled_by(names.size, at => (names[at], values[at]))
  for _ in 0..rng.below(5) { cells.push((["", "note", "lots"][rng.below(3)], "extra")) }
  rng.shuffle(edit cells)
  headings = cells.map(((name, _)) => draw_heading(edit rng, name))
  "{headings.join(",")}\n{cells.map(((_, value)) => value).join(",")}\n"
}

test "a file reads the same whatever its extra columns, and however its header is written" (
  seed: u32,
) {
  var rng = random.new(seed), floor = Floor.new(["servo"])
  floor.read_log(draw_file(edit rng, header.trim(), "2027-01-01T00:01:00Z,A,servo,T1,1,fail,E1"))
  floor.read_lots(
    draw_file(edit rng, "serial,component,lot,swapped_in", "A,heads,H2,2027-01-01T00:02:00Z")
  )
  expect floor.into_drives()
    == [Drive { serial: "A", attempts: [failing(1)], parts: [part_from("H2", swapped_in: 2)] }]
}

test "a column that's read can't be given twice" {
  var floor = Floor.new(["servo"])
  refusal = BadRow { line: 1, problem: "two columns have the same name" }
  expect floor.read_log("{header.trim()},{each(log_columns).upper_ascii()}") fails refusal
  expect floor.read_lots(
    "serial,component,lot,swapped_in,{each("lot", "swapped_in")}"
  ) fails refusal
}
