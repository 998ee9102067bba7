// Makes a report from drives or from rows of CSV, and cuts out its sections.
import /src/drives { Drive }
import /src/floor { Floor }
import /src/report { Request, morning_report }
import /src/scopes { Scope }
import /src/verdicts { Minimums }

pub const header = "time,serial,stage,station,slot,result,failure_code\n"
pub const stages: List<Text> = ["servo", "final"]

// What the command asks for if it's given no options.
pub const usual = Request { stages, minimums: Minimums { drives: 30, retests: 5 } }

pub fn report_on(take all: List<Drive>, request: Request = usual, scope: Scope = Scope {}) -> Text {
  morning_report(scope.select(all), request)
}

// The rows of the two files, without their headers.
pub data Export { log: List<Text> = [], lots: List<Text> = [] }

pub fn Export.report(self, request: Request, scope: Scope = Scope {}) -> Text {
  var records = Floor.new(request.stages)
  records.read_log(header + @log.join("\n"))
  records.read_lots("serial,component,lot,swapped_in\n{@lots.join("\n")}")
  report_on(records.into_drives(), request, scope)
}

// The lines below this title, which is given only as far as any colon.
pub fn section_of(report: Str, title: Str) -> List<Str> {
  from report

  for section in report.split_text("\n\n") {
    lines = section.lines()
    if lines[0].cut(':').0 == title { return copy lines[1..] }
  }

  panic("the section is there")
}

// The lines of the slots' or the lots' section between its column titles and its verdict counts.
pub fn findings_in(report: Str, title: Str) -> List<Str> {
  from report

  lines = section_of(report, title)
  end = lines.find_where(line => line.starts_with("Verdicts")) else panic("it counts its verdicts")
  copy lines[1..end]
}

// The three names that begin a slot's or a lot's row.
pub fn names_in(row: Str) -> Text { row.words().list()[..3].join(" ") }

// Each fraction in these lines, as how many passed and how many failed.
pub fn fractions_in(lines: [Str]) -> List<Int> {
  lines.flat_map(line => line.words().filter(word => word.has('/'))).flat_map(fraction => {
    numbers = fraction.split('/').map(number => number.to_int() else panic("it's a number"))
    List<Int>() + [numbers[0], numbers[1] - numbers[0]]
  })
}

// The cautions and the held-back lines.
pub fn lot_notes(all: [Drive]) -> List<Text> {
  report = report_on(all)
  notes =
    report.lines().filter(line => line.starts_with("Caution") or line.starts_with("Held back"))
  notes.map(line => "{line}")
}
