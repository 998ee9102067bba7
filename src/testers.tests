import ./tests/helpers/histories { batch, failing, in_tester, minute, passing, rework, tested }

// Each row as its station, its own fraction and the other testers'.
fn rows_of(all: [Drive], stage: Stage = 0, period: Period = Period {}) -> List<Text> {
  at_stage(all, stage, period).map(row => {
    "{row.station} {row.own.passed}/{row.own.total()} {row.others.passed}/{row.others.total()}"
  })
}

fn ran(station: Str, passed: Size, failed: Size) -> List<Drive> {
  batch(passed, :passed, station) + batch(failed, :unconfirmed, station)
}

test "the lowest yield comes first, and then the first name" {
  all = ran("F2", 2, 1) + ran("F10", 4, 2) + ran("F1", 3, 0) + ran("F3", 0, 1) + ran("F4", 1, 0)
  expect rows_of(each(all, all.reversed()))
    == ["F3 0/1 10/13", "F10 4/6 6/8", "F2 2/3 8/11", "F1 3/3 7/11", "F4 1/1 9/13"]
}

test "yields that both print as 63.8% are still told apart" {
  expect rows_of(ran("F1", 30, 17) + ran("F2", 37, 21)) == ["F2 37/58 30/47", "F1 30/47 37/58"]
}

test "a tester's stages are counted apart, and each drive once, in whichever slots" {
  all = [tested([failing(1), passing(2, slot: "2"), passing(3, 1), failing(4, 1, slot: "2")])]
  expect rows_of(all, 0) == ["T1 0/1 0/0"]
  expect rows_of(all, 1) == ["T1 1/1 0/0"]
  expect rows_of(all, 2).is_empty()
}

test "a retest in another tester counts for neither, whatever its result, even after a rework" {
  retest = in_tester("T2", each(passing(3), failing(3)))
  reworks: List<drives.Rework> = each([], [rework(2)])
  all = [Drive { attempts: [retest, failing(1)], reworks }, tested([passing(1), retest])]
  expect rows_of(all) == ["T1 1/2 0/0"]
  expect rows_of(all + ran("T2", 1, 2)) == ["T2 1/3 1/2", "T1 1/2 1/3"]
}

test "a period has the first attempts from its start until its end, and no retest of an earlier one" {
  all = [tested([failing(2), in_tester("T2", passing(4))])]
  expect rows_of(all, 0, Period { start: minute(2), end: minute(3) }) == ["T1 0/1 0/0"]
  expect rows_of(all, 0, each(Period { end: minute(2) }, Period { start: minute(3) })).is_empty()
}

test "if two testers' attempts tie, the drive counts for a failure, and then for the first name" {
  (attempts, row) = each(
    ([passing(1), in_tester("T2", failing(1))], "T2 0/1 0/0"),
    ([failing(1), in_tester("T2", failing(1))], "T1 0/1 0/0"),
    ([passing(1), in_tester("T2", passing(1))], "T1 1/1 0/0"),
  )
  expect rows_of([tested(attempts), Drive {}]) == [row]
  expect rows_of([tested(attempts.reversed())]) == [row]
}
