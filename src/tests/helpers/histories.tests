// Short ways to write a drive's history in a test. Times are in minutes.
import time
import /src/drives { Attempt, Drive, Lot, Part, Place, Rework, Stage }
import /src/trials { Finding }

const new_year = time.parse("2027-01-01T00:00:00Z") else panic("it's a valid time")

pub fn minute(number: Int) -> Moment { new_year + 1m * number }

pub fn passing(at: Int, stage: Stage = 0, slot: Str = "1") -> Attempt {
  Attempt { time: minute(at), stage, place: Place { station: "T1", slot }, failure_code: none }
}

pub fn failing(at: Int, stage: Stage = 0, slot: Str = "1", code: Str = "E1") -> Attempt {
  Attempt { ..passing(at, stage, slot), failure_code: code }
}

pub fn in_tester(station: Str, attempt: Attempt) -> Attempt {
  Attempt { ..attempt, place: Place { ..attempt.place, station } }
}

pub fn rework(at: Int, back_to: Stage = 0) -> Rework { Rework { time: minute(at), back_to } }

pub fn part_from(lot: Str, component: Str = "heads", swapped_in: Int? = none) -> Part {
  Part { lot: Lot { component, name: lot }, swapped_in: swapped_in.map(at => minute(at)) }
}

pub fn tested(attempts: [Attempt]) -> Drive { Drive { attempts: copy attempts } }

// Drives whose first attempt at stage 0 was in this slot, and had this finding.
pub fn batch(count: Size, finding: Finding, station: Str = "T1", slot: Str = "1") -> List<Drive> {
  place = Place { station, slot }
  reject = Attempt { ..failing(1), place }
  List.filled(count, match finding {
    :passed => tested([Attempt { ..passing(1), place }])
    :passed_elsewhere => tested([reject, passing(2, slot: "retest")])
    :failed_elsewhere => tested([reject, failing(2, slot: "retest")])
    :unconfirmed => tested([reject])
  })
}

pub fn built_with(lot: Str, all: [Drive], component: Str = "heads") -> List<Drive> {
  all.map(drive => Drive { ..drive, parts: drive.parts + [part_from(lot, component)] })
}

// The same drives, with all of their attempts at stage 1.
pub fn at_final(all: [Drive]) -> List<Drive> {
  all.map(drive => {
    Drive { ..drive, attempts: drive.attempts.map(attempt => Attempt { ..attempt, stage: 1 }) }
  })
}

pub fn with_parts(heads: Str, media: Str, all: [Drive]) -> List<Drive> {
  built_with(heads, built_with(media, all, "media"))
}

// The same drives in T1 and in T2.
pub fn in_two_testers(count: Size, finding: Finding) -> List<Drive> {
  batch(count, finding) + batch(count, finding, "T2")
}
