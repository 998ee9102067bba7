// Reads the test floor's CSV exports into one history for each drive.
import csv
import unicode
import ./drives { Attempt, Drive, Lot, Part, Place, Rework, Stage }
import ./times

pub data BadRow { line: Int, problem: Text }

// The drives are keyed by serial number, so however many rows name one, it's one drive.
pub type Floor { stages: List<Text>, by_serial: Map<Text, Drive> = Map() }

data Row { line: Int, header: [Text], cells: [Text] }

type Action = pass | fail | rework | scrap

const log_columns: [Str] = ["time", "serial", "stage", "station", "slot", "result", "failure_code"]
const lot_columns: [Str] = ["serial", "component", "lot"]

pub fn Floor.new(stages: [Text]) -> Floor { Floor { stages: copy stages } }

pub fn Floor.into_drives(take self) -> List<Drive> {
  var all = List<Drive>()
  for (_, drive) in take (take @by_serial).into_list() { all.push(drive) }
  all
}

pub fn Floor.read_log(edit self, text: Str) {
  each_row(text, log_columns, optional: [], row => @add_log_row(row))
}

// A drive that's listed here has been built, so it counts even before its first test.
pub fn Floor.read_lots(edit self, text: Str) {
  each_row(text, lot_columns, optional: ["swapped_in"], row => {
    lot = Lot { component: required(row, "component"), name: required(row, "lot") }
    swapped_in = if cell(row, "swapped_in").is_empty() { none } else { time_in(row, "swapped_in") }
    @drive(required(row, "serial")).parts.push(Part { lot, swapped_in })
  })
}

fn Floor.add_log_row(edit self, row: Row) {
  time = time_in(row, "time")
  action = Action.from_name(cell(row, "result").lower_ascii())
    else fail unexpected(row, "result", "pass, fail, rework or scrap")

  serial = required(row, "serial")
  match action {
    :pass => {
      if not cell(row, "failure_code").is_empty() {
        fail unexpected(row, "failure_code", "empty for a pass")
      }

      @add_attempt(serial, row, time, none)
    }
    :fail => @add_attempt(serial, row, time, cell(row, "failure_code"))
    :rework => {
      back_to = @stage_in(row)
      @drive(serial).reworks.push(Rework { time, back_to })
    }
    :scrap => @drive(serial).scraps.push(time)
  }
}

fn Floor.add_attempt(edit self, serial: Str, row: Row, time: Moment, failure_code: Str?) {
  stage = @stage_in(row)
  place = Place { station: required(row, "station"), slot: required(row, "slot") }
  edit drive = @drive(serial)
  drive.attempts.push(Attempt { time, stage, place, failure_code })
}

fn Floor.drive(edit self, serial: Str) -> edit Drive {
  @by_serial.get_or_insert_by(serial, () => Drive { serial })
}

fn Floor.stage_in(self, row: Row) -> Stage {
  name = cell(row, "stage")
  @stages.find_where(stage => stage == name)
    else fail unexpected(row, "stage", "one of --stages ({@stages.join(", ")})")
}

fn each_row(text: Str, columns: [Str], optional: [Str], handle: fn(Row) fails BadRow) {
  {
    // csv.named_reader would refuse extra columns that share a name.
    var rows = csv.reader(text, ',')
    _ = rows.next()
    header = rows.row.map(value => heading(value).lower_ascii())
    check_header(header, rows.line, columns, optional)

    while rows.next() {
      if rows.row.size != header.size { fail malformed(rows.line, :wrong_cell_count) }

      // The rows below a second header may have their columns in another order.
      if is_header(rows.row, columns) {
        fail BadRow {
          line: rows.line,
          problem: "the header is repeated, so give each export as its own file",
        }
      }

      // Spreadsheets save rows of nothing but commas.
      if rows.row.all(value => value.is_blank()) { continue }
      handle(Row { line: rows.line, header, cells: rows.row })
    }
  } catch csv.ParseError { line, kind } {
    fail malformed(line, kind)
  }
}

fn check_header(header: [Text], line: Int, columns: [Str], optional: [Str]) {
  for column in columns {
    if not header.any(name => name == column) {
      fail BadRow { line, problem: "there's no column named {column}" }
    }
  }

  if (columns + optional).any(column => header.count(name => name == column) > 1) {
    fail malformed(line, :duplicate_column)
  }
}

fn is_header(cells: [Text], columns: [Str]) -> Bool {
  columns.all(column => cells.any(value => heading(value).equals_no_case_ascii(column)))
}

// A second header may still have its file's byte-order mark.
fn heading(value: Str) -> Str { unicode.trim(value.trim_prefix("\u{feff}")) }

fn malformed(line: Int, kind: csv.ErrorKind) -> BadRow {
  BadRow { line, problem: "{kind.message()}" }
}

// An optional column that the file lacks reads as empty.
fn cell(row: Row, column: Str) -> Str {
  from row

  at = row.header.find_where(name => name == column) else return ""
  unicode.trim(row.cells[at])
}

fn required(row: Row, column: Str) -> Str {
  from row

  value = cell(row, column)
  if value.is_empty() { fail BadRow { line: row.line, problem: "{column} is empty" } }
  value
}

fn time_in(row: Row, column: Str) -> Moment {
  text = cell(row, column)
  times.parse(text) else fail unexpected(row, column, times.expected(text))
}

fn unexpected(row: Row, column: Str, expected: Str) -> BadRow {
  BadRow {
    line: row.line,
    problem: "{column} is \"{cell(row, column)}\", but has to be {expected}",
  }
}
