// Writes small floors to the simulated machine, as the files `log` and `lots`, and runs the command
// on them.
import server/scenarios { CommandResult, run_command, write_file }
import ./reports { header, section_of }

// Slot 1 rejects four good drives, and slot 2 passes all of its 40.
pub fn log_with_bad_slot() -> Text {
  var log = "{header}"
  for drive in 0..4 {
    log.add("2027-01-06 08:00:00,R{drive},final,F1,1,fail,LINK\n")
    log.add("2027-01-06 09:00:00,R{drive},final,F1,2,pass,\n")
  }

  for drive in 0..40 { log.add("2027-01-06 08:00:00,G{drive},final,F1,2,pass,\n") }
  log
}

pub fn lines_about_f1(command: Str) -> Text {
  run_command(command).stdout.lines().filter(line => line.contains("F1")).join("\n")
}

pub const slot_1_needs_retests = "Needs retests: at final, tester F1 slot 1 rejected 4 of 4."

// Lot H1 fails wherever it's retested. Lot H2 is good, but 30 of its drives met a bad slot, and
// only six of those have been retested so far.
pub fn write_bad_lot_and_bad_slot() {
  var log = "{header}", lots = "serial,component,lot\n"
  for drive in 0..600 {
    lots.add("D{drive},heads,H{drive / 200 + 1}\n")
    slot = if 200 <= drive < 230 { 9 } else { drive % 4 }
    result = if drive < 20 { "fail,HEAD-AMP" } else if slot == 9 { "fail,LINK" } else { "pass," }
    log.add("2027-01-06 08:00:00,D{drive},final,F1,{slot},{result}\n")
    if drive < 20 {
      log.add("2027-01-06 09:00:00,D{drive},final,F2,1,fail,HEAD-AMP\n")
    }

    if 200 <= drive < 206 { log.add("2027-01-06 09:00:00,D{drive},final,F2,1,pass,\n") }
  }

  write_file("log", log)
  write_file("lots", lots)
}

// Drives of one lot of heads, spread over a tester's ten slots unless one is given. The first few
// are rejects, which `passes` and `failures` count by how their retests went.
pub data Run {
  day: Int,
  lot: Text,
  tester: Text,
  drives: Size = 40,
  slot: Int? = none,
  retested_in: Text = "F2",
  retest_slot: Int? = none,
  passes: Size = 0,
  failures: Size = 0,
  waiting: Size = 0,
  late_passes: Size = 0,  // The `failures` that then passed in a third slot.
}

pub fn write_runs(runs: [Run]) {
  var log = "{header}", lots = "serial,component,lot\n"
  for number, run in runs {
    retests = run.passes + run.failures
    for drive in 0..run.drives {
      serial = "D{number}-{drive}"
      lots.add("{serial},heads,{run.lot}\n")
      slot = run.slot else (drive % 10 + 1)
      first = if drive < retests + run.waiting { "fail,LINK" } else { "pass," }
      log.add("2027-01-0{run.day} 08:00,{serial},final,{run.tester},{slot},{first}\n")
      if drive >= retests { continue }

      next_slot = slot % 10 + 1
      place = "{run.retested_in},{run.retest_slot else next_slot}"
      retest = if drive < run.passes { "pass," } else { "fail,LINK" }
      log.add("2027-01-0{run.day} 14:00,{serial},final,{place},{retest}\n")
      if drive >= retests - run.late_passes {
        log.add("2027-01-0{run.day} 18:00,{serial},final,{run.retested_in},{next_slot},pass,\n")
      }
    }
  }

  write_file("log", log)
  write_file("lots", lots)
}

pub fn h1_in(tester: Str) -> Run { Run { day: 6, lot: "H1", tester } }
pub fn h2_in(tester: Str) -> Run { Run { day: 7, lot: "H2", tester } }

pub fn two_days(f1: Run, f2: Run = h2_in("F2")) -> List<Run> { [h1_in("F1"), h1_in("F2"), f1, f2] }

// All of the lot section that's below its title.
pub fn lot_section(options: Str = "--stages final") -> Text {
  title = if options.contains("--all-lots") { "ALL LOTS" } else { "SUSPECT LOTS" }
  section_of(run_command("--lots lots log {options}").stdout, title).join("\n")
}

// The lot section, from below its title as far as its verdict counts.
pub fn lots_found(runs: [Run], options: Str = "") -> Text {
  write_runs(runs)
  lot_section("--stages final {options}")
    .cut_text(", 0 below the minimum sample, 0 without a comparison group.\n").0
}

pub fn h2_held_back_by(tester: Str) -> Text {
  "None.\nHeld back: at final, heads H2 isn't a suspect without tester {tester}.\n"
    + "Verdicts: 0 suspect, 2 not suspect"
}

pub fn h2_named(figures: Str) -> Text {
  "Component  Lot  Stage  Verdict        Failed   Other lots  Expected\n"
    + "heads      H2   final  suspect  {figures}       0.0\n"
    + "Verdicts: 1 suspect, 1 not suspect"
}

// One drive at final. Its lots and places are cells of CSV, such as "heads,H1" and "F0,3".
pub data Numbered { lots: List<Text>, place: Text, is_reject: Bool, fails_again_in: Text? = none }

pub fn write_numbered(count: Size, describe: fn(Int) -> Numbered) {
  var log = "{header}", lots = "serial,component,lot\n"
  for number in 0..count {
    drive = describe(number)
    for lot in drive.lots { lots.add("D{number},{lot}\n") }
    result = if drive.is_reject { "fail,X" } else { "pass," }
    log.add("2027-01-06 08:00,D{number},final,{drive.place},{result}\n")
    if drive.is_reject and drive.fails_again_in is some(place) {
      log.add("2027-01-06 10:00,D{number},final,{place},fail,X\n")
    }
  }

  write_file("log", log)
  write_file("lots", lots)
}

pub fn heads(is_second: Bool) -> Text { "heads,H{1 + Int(is_second)}" }

const three_days = header + """
  2027-01-05 10:00:00,A,servo,S1,1,pass,
  2027-01-05 11:00:00,B,servo,S1,1,pass,
  2027-01-05 12:00:00,C,servo,S1,1,pass,
  2027-01-05 13:00:00,D,servo,S1,1,fail,SEEK
  2027-01-05 14:00:00,J,servo,S1,1,fail,SEEK
  2027-01-05 15:00:00,J,,,,scrap,
  2027-01-05 16:00:00,K,servo,S1,1,pass,
  2027-01-05 17:00:00,L,servo,S1,1,pass,
  2027-01-05 20:00:00,A,final,F1,1,pass,
  2027-01-05 21:00:00,K,final,F1,1,pass,
  2027-01-05 22:00:00,L,final,F1,1,pass,
  2027-01-06 04:00:00,C,final,F1,1,fail,LINK
  2027-01-06 06:00:00,B,final,F1,1,pass,
  2027-01-06 07:00:00,E,servo,S1,1,pass,
  2027-01-06 08:00:00,F,servo,S1,1,fail,SEEK
  2027-01-06 09:00:00,C,final,F2,1,pass,
  2027-01-06 10:00:00,F,servo,S2,1,pass,
  2027-01-06 11:00:00,D,,,,scrap,
  2027-01-06 12:00:00,J,servo,S2,1,pass,
  2027-01-06 13:00:00,L,final,F2,1,pass,
  2027-01-06 16:00:00,E,final,F1,1,fail,HEAD
  2027-01-06 18:00:00,E,final,F2,1,fail,HEAD
  2027-01-07 03:00:00,F,final,F1,1,pass,
  2027-01-07 04:00:00,G,servo,S1,1,pass,
  2027-01-07 06:00:00,E,,,,scrap,
  2027-01-07 06:00:00,H,servo,S1,1,pass,
  2027-01-07 12:00:00,G,final,F1,1,pass,
  """

// N was only built, and K's heads were swapped after it had passed.
pub fn run_on_three_days(options: Str) -> CommandResult {
  built = "A B C D E F G H J K L N".words().map(serial => "{serial},heads,H1,\n").join("")
  write_file("log", three_days)
  write_file("lots", "serial,component,lot,swapped_in\n{built}K,heads,H2,2027-01-06 14:00:00")
  run_command("--stages servo,final --lots lots log {options}")
}
