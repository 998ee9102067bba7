// Ranks the failure codes of first attempts.
import ./drives { Stage }
import ./trials { Trial }

// Each number counts drives whose first attempt at this stage failed with this code.
pub data Cause {
  stage: Stage,
  code: Text,
  drives: Int,
  passed_elsewhere: Int,
  failed_elsewhere: Int,
  scrapped: Int,
}

// The commonest cause comes first. The same code at two stages is two causes.
pub fn ranked(all: [Trial]) -> List<Cause> {
  var by_code = Map<(Stage, Text), List<Trial>>()
  for trial in all {
    code = trial.attempt.failure_code else continue
    by_code.get_or_insert((trial.attempt.stage, code), []).push(trial)
  }

  var causes = List<Cause>()
  for (stage, code), rejects in by_code {
    causes.push(Cause {
      stage,
      code,
      drives: rejects.size,
      passed_elsewhere: rejects.count(reject => reject.finding is :passed_elsewhere),
      failed_elsewhere: rejects.count(reject => reject.finding is :failed_elsewhere),
      scrapped: rejects.count(reject => not reject.drive.scraps.is_empty()),
    })
  }

  causes.sort_by(cause => (-cause.drives, cause.stage, cause.code[..]))
  causes
}
