// Generated floors of three lots and three testers, from CSV text to the lots that are named.
import random
import /src/chance { Matched, Sample }
import /src/report { Request }
import /src/verdicts { Minimums }
import ./helpers/reports { Export }

type Tester = t1 | t2 | t3
type Heads = h1 | h2 | h3
type Count = Int where 0 <= it <= 12
type Backlog = Int where 0 <= it <= 24
type SmallMinimum = Int where 1 <= it <= 20

// The drives of one lot in one tester. Each reject is waiting, or was retested once.
data Load { passed: Count, waiting: Backlog = 0, retests: Retests = [] }
data Retest { tester: Tester, has_failed: Bool, drives: Count }
type Retests = List<Retest> where it.size <= 2

data Day { by_lot_and_tester: [[Load; 3]; 3], minimum: SmallMinimum, min_retests: SmallMinimum = 5 }

fn Day.load(self, lot: Heads, tester: Tester) -> edit Load {
  @by_lot_and_tester[Int(lot)][Int(tester)]
}

// Every drive gets a slot to itself, so that no slot stands out and all first attempts are used.
fn Day.report(self) -> Text {
  var rows = Export {}
  for lot in Heads.all {
    for tester in Tester.all {
      load = @load(lot, tester)
      var retests = List<Retest?>()
      retests.grow_by(load.passed + load.waiting, none)
      for retest in load.retests { retests.grow_by(retest.drives, retest) }

      for at, retest in retests {
        serial = "{lot.name}-{tester.name}-{at}"
        rows.lots.push("{serial},heads,{lot.name},")
        rows.log.push(row("08:00", serial, tester, has_failed: at >= load.passed))
        if retest is some(second) {
          rows.log.push(row("09:00", serial, second.tester, second.has_failed))
        }
      }
    }
  }

  minimums = Minimums { drives: @minimum, retests: @min_retests }
  rows.report(Request { stages: ["final"], minimums })
}

fn row(time: Str, serial: Str, tester: Tester, has_failed: Bool) -> Text {
  result = if has_failed { "fail" } else { "pass" }
  "2027-01-06 {time},{serial},final,{tester.name},{serial} at {time},{result},"
}

fn named_in(text: Str) -> List<Heads> {
  Heads.all.filter(lot => text.contains("\nheads      {lot.name}   final  suspect"))
}

fn Load.drives(self) -> Int { @passed + @waiting + @retests.sum(retest => retest.drives) }

// Which rejects count as failures.
type Counting = usual | only_confirmed | every_reject

fn Load.failures(self, counting: Counting) -> Int {
  confirmed = @retests.filter(retest => retest.has_failed).sum(retest => retest.drives)
  match counting {
    :usual => @waiting + confirmed
    :only_confirmed => confirmed
    :every_reject => @drives() - @passed
  }
}

fn Day.has_several_testers(self) -> Bool {
  Tester.all.count(tester => Heads.all.any(lot => {
    @load(lot, tester).drives() > 0 or Tester.all.any(first => {
      @load(lot, first).retests.any(retest => retest.tester == tester and retest.drives > 0)
    })
  })) > 1
}

test "good drives get no lot named, whatever one of several testers does to them" (
  drawn: Day,
  bad: Tester,
) {
  var day = drawn
  for lot in Heads.all {
    for tester in Tester.all {
      edit load = day.load(lot, tester)
      if tester != bad { load = Load { passed: load.passed } }
      load.retests.retain(retest => retest.tester == bad or not retest.has_failed)
    }
  }

  if day.has_several_testers() { expect named_in(day.report()) == [] }
}

test "one tester's rejects get no lot named while some wait, and too few have been retested" (
  drawn: Day,
  bad: Tester,
) {
  var day = drawn
  for lot in Heads.all {
    for tester in Tester.all {
      edit load = day.load(lot, tester)
      load = if tester == bad {
        Load { ..load, waiting: max(load.waiting, 1), retests: copy load.retests.first_items(1) }
      } else {
        Load { passed: load.passed }
      }
    }

    retested = day.load(lot, bad).retests.sum(retest => retest.drives)
    day.min_retests = max(day.min_retests, retested + 1)
  }

  if day.has_several_testers() { expect named_in(day.report()) == [] }
}

// What a tester does to each lot alike.
data Habit { passed: Count, good_rejects: Count, bad_drives: Count }

// Any share of each lot's rejects may have been retested, in the next tester.
fn day_of_equal_lots(edit rng: random.Rng, habits: [Habit], minimum: SmallMinimum) -> Day {
  var day = Day { by_lot_and_tester: [[Load { passed: 0 }; 3]; 3], minimum }
  for lot in Heads.all {
    progress = [0, 100, rng.below(100)][rng.below(3)]
    for tester in Tester.all {
      habit = habits[Int(tester)]
      next = Tester.all[(Int(tester) + 1) % 3]
      passes = habit.good_rejects * progress / 100
      failures = habit.bad_drives * progress / 100
      edit load = day.load(lot, tester)
      load = Load {
        passed: habit.passed,
        waiting: habit.good_rejects - passes + habit.bad_drives - failures,
        retests: [
          Retest { tester: next, has_failed: false, drives: passes },
          Retest { tester: next, has_failed: true, drives: failures },
        ],
      }
    }
  }

  day
}

test "equal lots are never named, whichever of them have been retested" (
  habits: [Habit; 3],
  minimum: SmallMinimum,
  seed: u32,
) {
  var rng = random.new(seed)
  expect named_in(day_of_equal_lots(edit rng, habits, minimum).report()) == []
}

test "nor are good lots, if a tester goes bad as well" (
  habits: [Habit; 3],
  bad: Tester,
  seed: u32,
) {
  var rng = random.new(seed)
  all_good = habits.map(habit => Habit { ..habit, bad_drives: 0 })
  var day = day_of_equal_lots(edit rng, all_good, minimum: 1)
  for lot in Heads.all { day.load(lot, bad).waiting = rng.below(25) }
  if day.has_several_testers() { expect named_in(day.report()) == [] }
}

// The model compares a lot afresh in just these testers.
fn Day.stands_out(self, lot: Heads, testers: [Tester], counting: Counting) -> Bool {
  for_others = if counting is :only_confirmed { Counting.usual } else { counting }
  var groups = List<Matched>()
  for tester in testers {
    own = @load(lot, tester)
    rest = Heads.all.filter(other => other != lot).map(other => copy @load(other, tester))
    others = Sample {
      drives: rest.sum(load => load.drives()),
      failed: rest.sum(load => load.failures(for_others)),
    }

    if own.drives() == 0 or others.drives == 0 { continue }
    groups.push(Matched {
      subject: Sample { drives: own.drives(), failed: own.failures(counting) },
      others,
    })
  }

  // A chance can be exactly at the threshold, so it has to be rounded as the program rounds it.
  groups.sort_by(group => {
    (group.subject.drives, group.subject.failed, group.others.drives, group.others.failed)
  })

  lot_count =
    Heads.all.count(any_lot => Tester.all.any(tester => @load(any_lot, tester).drives() > 0))
  groups.sum(group => group.subject.drives) >= @minimum
    and groups.sum(group => group.others.drives) >= @minimum
    and chance.of_so_many_failures(groups) * F64(lot_count) <= 0.05
}

fn Day.is_borne_out(self, lot: Heads, tester: Tester) -> Bool {
  elsewhere = @load(lot, tester).retests.filter(retest => retest.tester != tester)
  failed = elsewhere.filter(retest => retest.has_failed)
  retested = elsewhere.sum(retest => retest.drives)
  2 * failed.sum(retest => retest.drives) > retested
    and retested >= min(@min_retests, @load(lot, tester).failures(:every_reject))
}

// The testers that the lot has to do without, and can't.
fn Day.holding_testers(self, lot: Heads, counting: Counting) -> List<Tester> {
  Tester.all.filter(tester => {
    @has_several_testers()
      and @load(lot, tester).failures(counting) > 0
      and not @is_borne_out(lot, tester)
      and not @stands_out(lot, Tester.all.filter(other => other != tester), counting)
  })
}

fn Day.passes_checks(self, lot: Heads, counting: Counting) -> Bool {
  @stands_out(lot, Tester.all, counting) and @holding_testers(lot, counting).is_empty()
}

test "a lot is named exactly if it passes the checks as usually counted, and on a recount" (
  day: Day,
) {
  var named = List<Heads>(), held_back = List<Text>()
  for lot in Heads.all {
    if not day.stands_out(lot, Tester.all, :usual) { continue }

    line = "Held back: at final, heads {lot.name} isn't a suspect"
    needed = day.holding_testers(lot, :usual)
    if needed.min_by(tester => (-day.load(lot, tester).failures(:usual), Int(tester)))
        is some(tester) {
      held_back.push("{line} without tester {tester.name}.")
    } else if day.passes_checks(lot, :only_confirmed) or day.passes_checks(lot, :every_reject) {
      named.push(lot)
    } else {
      held_back.push("{line} while its rejects await retests.")
    }
  }

  text = day.report()
  expect named_in(text) == named
  expect text.lines().filter(line => line.starts_with("Held back")).join("\n")
    == held_back.join("\n")
}

test "a lot that stands out is named once all of its rejects have failed in another tester" (
  bad: Heads,
  seed: u32,
) {
  var rng = random.new(seed)
  var day = Day { by_lot_and_tester: [[Load { passed: 0 }; 3]; 3], minimum: 1 + rng.below(20) }
  for tester in Tester.all {
    for lot in Heads.all { day.load(lot, tester).passed = rng.below(9) }
    if rng.below(2) == 0 { continue }

    next = Tester.all[(Int(tester) + 1) % 3]
    day.load(bad, tester).retests = [
      Retest { tester: next, has_failed: true, drives: rng.below(13) },
    ]
  }

  expect named_in(day.report()).has(bad) == day.stands_out(bad, Tester.all, :usual)
}
