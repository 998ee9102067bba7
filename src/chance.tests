fn matched(failed: Size, drives: Size, others_failed: Size, others: Size) -> Matched {
  Matched {
    subject: Sample { drives, failed },
    others: Sample { drives: others, failed: others_failed },
  }
}

fn is_close(actual: F64, expected: F64) -> Bool { (actual - expected).abs() <= expected * 1e-9 }

test "known values, worked out with exact fractions" {
  expect is_close(of_so_many_failures([matched(4, 4, 0, 4)]), 1.0 / 70.0)
  expect is_close(of_so_many_failures([matched(8, 30, 30, 3000)]), 1.3485246837056026e-09)
  expect is_close(
    of_so_many_failures([matched(1100, 50_000, 3000, 150_000)]),
    0.0034971657473443704,
  )
  expect of_so_many_failures([]) == 1.0
}

test "overwhelming evidence either way doesn't overflow" {
  expect of_so_many_failures(List.filled(500, matched(200, 1000, 10, 1000))) == 0.0
  expect of_so_many_failures(List.filled(500, matched(10, 1000, 200, 1000))) == 1.0
}

data TestedDrive { is_subject: Bool, in_second_group: Bool, has_failed: Bool }
type FewDrives = List<TestedDrive> where it.size <= 9

fn group_of(all: [TestedDrive], second: Bool) -> Matched {
  subject = all.filter(drive => drive.in_second_group == second and drive.is_subject)
  others = all.filter(drive => drive.in_second_group == second and not drive.is_subject)
  matched(
    subject.count(drive => drive.has_failed),
    subject.size,
    others.count(drive => drive.has_failed),
    others.size,
  )
}

test "it agrees with trying every way to deal out the failures" (all: FewDrives) {
  var deals = 0, as_bad = 0
  for bits in 0..(1 << all.size) {
    var moved = [0, 0], extra_for_subject = 0
    for at, drive in all {
      change = ((bits >> at) & 1) - Int(drive.has_failed)
      moved[Int(drive.in_second_group)] += change
      if drive.is_subject { extra_for_subject += change }
    }

    if moved != [0, 0] { continue }
    deals += 1
    if extra_for_subject >= 0 { as_bad += 1 }
  }

  computed = of_so_many_failures([group_of(all, false), group_of(all, true)])
  expect is_close(computed, F64(as_bad) / F64(deals))
}
