import ./drives { Drive }
import ./tests/helpers/histories { failing, minute, passing, tested }
import ./trials

test "causes are ranked by drives, and not by how often a drive was retested" {
  all = [
    tested([failing(1, code: "A"), failing(2, code: "A"), failing(3, code: "A")]),
    tested([failing(1, code: "B"), passing(2, slot: "2")]),
    Drive { attempts: [failing(1, code: "B"), failing(2, slot: "2")], scraps: [minute(3)] },
    tested([passing(1), failing(2, 1, code: "A")]),
  ]
  once = Cause {
    stage: 0,
    code: "A",
    drives: 1,
    passed_elsewhere: 0,
    failed_elsewhere: 0,
    scrapped: 0,
  }

  expect ranked(trials.at_stage(all, 1) + trials.at_stage(all, 0)) == [
    Cause { stage: 0, code: "B", drives: 2, passed_elsewhere: 1, failed_elsewhere: 1, scrapped: 1 },
    once,
    Cause { ..once, stage: 1 },
  ]
}
