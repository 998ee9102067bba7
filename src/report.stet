// Lays out the morning report. The modules that it calls decide what goes in it.
import printf
import unicode { Align }
import ./causes { Cause }
import ./drives { Drive, Lot, Stage }
import ./lots { LotReview }
import ./oddities { Oddity }
import ./periods { Period, Shifts }
import ./scopes { Scope, Selection }
import ./slots { SlotReview }
import ./suspects { Reviews }
import ./testers
import ./times
import ./verdicts { Minimums, Verdict }
import ./yields { FirstAttempts, Yield }

pub data Request {
  stages: List<Text>,
  minimums: Minimums,
  lists_all_lots: Bool = false,
  lists_testers: Bool = false,
}

pub fn morning_report(selection: Selection, request: Request) -> Text {
  stages = request.stages
  all = selection.drives
  scope = selection.scope
  period = scope.period()
  line = yields.of_line(all, stages.size, period)
  found = suspects.review(all, stages.size, request.minimums, period)

  [
    heading(line) + scope_notes(
      scope,
      started_earlier: selection.started_earlier,
      finished_earlier: all.size - line.outcomes.total(),
    ),
    yield_section(stages, all, period, line)
      + (scope.shifts().map(shifts => "\n" + trend_section(stages, all, shifts)) else "")
      + (if request.lists_testers { "\n" + tester_section(stages, all, period) } else { "" }),
    cause_section(stages, causes.ranked(found.first_attempts)),
    slot_section(stages, found.slots, request.minimums),
    lot_section(found, request),
    oddity_section(oddities.find(all, stages.size, period)),
  ].join("\n")
}

fn scope_notes(scope: Scope, started_earlier: Int, finished_earlier: Int) -> Text {
  var notes = ""
  from_part = scope.start.map(start => " from {start.text}") else ""
  to_part = scope.end.map(end => " to {end.text}") else ""
  if scope.start is not none or scope.end is not none {
    notes.add("Period:{from_part}{to_part}.\n")
  }

  if scope.since is some(since) {
    notes.add("Left out: {counted(started_earlier, "drive")} that started before {since.text}.\n")
  }

  if scope.start is some(start) {
    notes.add("Left out: {counted(finished_earlier, "drive")} that finished before {start.text}.\n")
  }

  notes
}

fn heading(line: Yield) -> Text {
  outcomes = line.outcomes
  "DRIVE TEST YIELD REPORT\n"
    + "{counted(outcomes.total(), "drive")}: {outcomes.passed.with_commas()} passed, "
    + "{outcomes.scrapped.with_commas()} scrapped, {outcomes.in_progress.with_commas()} in progress\n"
}

fn yield_section(stages: [Text], all: [Drive], period: Period, line: Yield) -> Text {
  var rows = List<List<Text>>()
  for stage, name in stages {
    rows.push(yield_row(name, yields.at_stage(all, stage, stages.size, period)))
  }

  rows.push(yield_row("Whole line", line))

  "YIELD\n"
    + columns(
      ["Stage", "Drives", "First attempt", "Passed", "Scrapped", "In progress", "Final"],
      rows,
      names: 1,
    )
    + "Final yield leaves out the drives in progress.\n"
}

fn yield_row(name: Str, counts: Yield) -> List<Text> {
  outcomes = counts.outcomes
  [
    name,
    outcomes.total().with_commas(),
    first_attempt_cell(counts.first),
    outcomes.passed.with_commas(),
    outcomes.scrapped.with_commas(),
    outcomes.in_progress.with_commas(),
    percent(outcomes.passed, outcomes.passed + outcomes.scrapped),
  ]
}

fn first_attempt_cell(first: FirstAttempts) -> Text { fraction(first.passed, first.total()) }

fn trend_section(stages: [Text], all: [Drive], shifts: Shifts) -> Text {
  var trends = List.filled_by(stages.size, stage => yields.trend_at_stage(all, stage, shifts))
  trends.push(yields.trend_of_line(all, stages.size, shifts))
  rows = List.filled_by(shifts.count(), shift => {
    [times.format(shifts.start_of(shift))] + trends.map(trend => first_attempt_cell(trend[shift]))
  })

  "FIRST-ATTEMPT TREND\n"
    + columns(["From"] + stages.map(name => name[..]) + ["Whole line"], rows, names: 1)
}

fn tester_section(stages: [Text], all: [Drive], period: Period) -> Text {
  var rows = List<List<Text>>()
  for stage, name in stages {
    for tester in testers.at_stage(all, stage, period) {
      rows.push([
        name,
        tester.station,
        first_attempt_cell(tester.own),
        first_attempt_cell(tester.others),
      ])
    }
  }

  "YIELD BY TESTER\n"
    + columns(["Stage", "Station", "First attempt", "Other testers"], rows, names: 2)
}

fn cause_section(stages: [Text], ranked: [Cause]) -> Text {
  failures = ranked.sum(cause => cause.drives)
  rows: List<List<Text>> = ranked.map(cause => [
    if cause.code.is_empty() { "(no code)" } else { cause.code },
    stages[cause.stage],
    cause.drives.with_commas(),
    percent(cause.drives, failures),
    cause.passed_elsewhere.with_commas(),
    cause.failed_elsewhere.with_commas(),
    cause.scrapped.with_commas(),
  ])

  "FAILURE CAUSES AT FIRST ATTEMPT\n" + columns(
    ["Code", "Stage", "Drives", "Share", "Passed elsewhere", "Failed elsewhere", "Scrapped"],
    rows,
    names: 2,
  )
}

fn slot_section(stages: [Text], reviews: [SlotReview], minimums: Minimums) -> Text {
  rows: List<List<Text>> = slots.ranked_suspects(reviews).map(slot => [
    slot.place.station,
    slot.place.slot,
    stages[slot.stage],
    fraction(slot.own.rejected(), slot.own.tested),
    fraction(slot.own.passed_elsewhere, slot.own.retested()),
    percent(slot.own.passed_elsewhere, slot.own.tested),
    percent(slot.others.likely_good_rejects(minimums), slot.others.tested),
  ])

  titles = [
    "Station", "Slot", "Stage", "Rejected", "Passed elsewhere", "False rejects", "Other slots",
  ]
  "SUSPECT SLOTS: their rejects usually pass somewhere else\n"
    + columns(titles, rows, names: 3)
    + verdict_counts(reviews.map(slot => slot.verdict))
    + "Minimum: {counted(minimums.retests, "reject")} retested elsewhere, and "
    + "{counted(minimums.drives, "drive")} in the stage's other slots.\n"
}

fn lot_section(found: Reviews, request: Request) -> Text {
  Request { stages, minimums, lists_all_lots, .. } = request
  listed = lots.ranked(found.lots.filter(review => lists_all_lots or review.verdict is :suspect))
  rows: List<List<Text>> = listed.map(review => [
    review.lot.component,
    review.lot.name,
    stages[review.stage],
    review.verdict.label,
    fraction(review.comparison.own.failed, review.comparison.own.drives),
    fraction(review.comparison.others.failed, review.comparison.others.drives),
    review.expected().to_fixed(1),
  ])

  titles = ["Component", "Lot", "Stage", "Verdict", "Failed", "Other lots", "Expected"]
  kind = if lists_all_lots { "ALL" } else { "SUSPECT" }
  "{kind} LOTS: compared with other lots in the same testers\n"
    + columns(titles, rows, names: 4)
    + caution_notes(stages, listed, found.cautions)
    + held_back_notes(stages, found.lots)
    + verdict_counts(found.lots.map(review => review.verdict))
    + "Minimum: {counted(minimums.drives, "drive")} of the lot, and as many of other lots, in testers "
    + "that ran both.\n"
    + left_out_note(found.first_attempts.size - found.lot_trials.size)
    + retest_notes(stages, found.slots_needing_retests)
    + unjudged_notes(stages, found.unjudged_lots.keys())
}

fn caution_notes(stages: [Text], listed: [LotReview], rivals: Map<(Stage, Lot), Lot>) -> Text {
  var notes = ""
  for review in listed {
    rival = rivals.get((review.stage, review.lot)) else continue
    sentence =
      "Caution: at {stages[review.stage]}, {review.lot.component} {review.lot.name} may only "
        + "look bad because it shares drives with {rival.component} {rival.name}."
    notes.add(one_line(sentence))
  }

  notes
}

fn held_back_notes(stages: [Text], reviews: [LotReview]) -> Text {
  var notes = ""
  for review in reviews.sorted_by(review => lots.name_order(review.stage, review.lot)) {
    doubt = review.held_back_by else continue
    reason = match doubt {
      :tester(station) => "without tester {station}"
      :waiting_rejects => "while its rejects await retests"
    }

    sentence =
      "Held back: at {stages[review.stage]}, {review.lot.component} {review.lot.name} isn't a "
        + "suspect {reason}."
    notes.add(one_line(sentence))
  }

  notes
}

fn left_out_note(count: Int) -> Text {
  if count == 0 { return "" }
  "Left out: {counted(count, "first attempt")} in suspect slots, or in slots whose many rejects need retests.\n"
}

fn retest_notes(stages: [Text], reviews: [SlotReview]) -> Text {
  var notes = ""
  for slot in reviews.sorted_by(slot => slot.name_order()) {
    sentence =
      "Needs retests: at {stages[slot.stage]}, tester {slot.place.station} slot {slot.place.slot} "
        + "rejected {slot.own.rejected().with_commas()} of {slot.own.tested.with_commas()}."
    notes.add(one_line(sentence))
  }

  notes
}

fn unjudged_notes(stages: [Text], unjudged: [(Stage, Lot)]) -> Text {
  var notes = ""
  for (stage, lot) in unjudged.sorted_by(((stage, lot)) => lots.name_order(stage, lot)) {
    sentence = "Not judged: at {stages[stage]}, {lot.component} {lot.name} only ran in slots that are left out."
    notes.add(one_line(sentence))
  }

  notes
}

// The names in a sentence come from the files, and may hold line breaks.
fn one_line(sentence: Str) -> Text { "{printf.replace_control_chars(sentence)}\n" }

fn oddity_section(found: [(Oddity, List<Str>)]) -> Text {
  rows: List<List<Text>> = found.map(((oddity, serials)) => [
    oddity.label,
    serials.first_items(3).join(", "),
    serials.size.with_commas(),
  ])

  "RECORDS TO CHECK\n" + columns(["Problem", "For example", "Drives"], rows, names: 2)
}

// Without this, an empty list of suspects could pass for a clean bill of health.
fn verdict_counts(given: [Verdict]) -> Text {
  counts = Verdict.all.map(verdict => {
    "{given.count(other => other == verdict).with_commas()} {verdict.label}"
  })

  "Verdicts: {counts.join(", ")}.\n"
}

// The first `names` columns hold names and are aligned left. The rest hold numbers.
fn columns(titles: [Str], rows: [List<Text>], names: Int) -> Text {
  if rows.is_empty() { return "None.\n" }

  var lines: List<List<Text>> = [titles.map(title => "{title}")]
  lines.extend(rows)
  alignments = List.filled_by(titles.size, at => if at < names { Align.left } else { Align.right })
  unicode.format_table(lines, alignments)
}

fn counted(count: Int, noun: Str) -> Text {
  "{count.with_commas()} {noun}{if count == 1 { "" } else { "s" }}"
}

fn fraction(share: Int, whole: Int) -> Text {
  "{share.with_commas()}/{whole.with_commas()} {percent(share, whole).pad_start(6)}"
}

// Only none is shown as 0.0%, and only all as 100.0%.
fn percent(share: Int, whole: Int) -> Text {
  require 0 <= share <= whole

  if whole == 0 { return "-" }
  tenths = share.mul_div(1000, whole, :half_up) else panic("a share is at most the whole")
  if tenths == 0 and share > 0 { return "<0.1%" }
  if tenths == 1000 and share < whole { return ">99.9%" }
  "{tenths / 10}.{tenths % 10}%"
}

test percent {
  0, 0          => "-"
  0, 5          => "0.0%"
  2, 3          => "66.7%"
  5, 5          => "100.0%"
  1, 10_000     => "<0.1%"
  9_999, 10_000 => ">99.9%"
}
