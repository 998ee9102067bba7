// How names and figures are printed. The rules behind them are tested in tests/, by subject.
import ./tests/helpers/histories { batch, built_with, with_parts }
import ./tests/helpers/reports { Export, lot_notes, report_on }
import ./tests/helpers/steps { any_sample }

test "a name can't add a line to a held-back note" {
  all = built_with("H\n1", batch(30, :unconfirmed, "T\n1"))
    + built_with("H2", batch(30, :passed, "T\n1") + batch(1, :passed, "T2"))
  expect lot_notes(all).map(line => line.ends_with("1.")) == [true]
}

test "a name can't add a line to a caution" {
  all = with_parts("H\n1", "M\n1", batch(30, :unconfirmed))
    + with_parts("H2", "M2", batch(30, :passed))
  expect lot_notes(all).map(line => line.ends_with("1.")) == [true, true]
}

test "what's left out gets a line each, whatever its name, with commas in its counts" {
  all = built_with("H\n1", batch(1000, :unconfirmed, "T\n1", "9\n9")) + batch(30, :passed, "T\n1")
  lines = report_on(all).lines()
  expect lines.any(line => line.starts_with("Needs retests") and line.ends_with(" 1,000 of 1,000."))
  expect lines.any(line => line.starts_with("Not judged") and line.ends_with(" left out."))
}

test "a failure with no code is ranked under a name" {
  files = Export { log: ["2027-01-06 08:00,a,servo,T1,1,fail,"] }
  expect files.report(any_sample).contains("\n(no code)  servo  ")
}
