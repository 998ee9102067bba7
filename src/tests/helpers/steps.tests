// Short histories of three drives, which a test generates a step at a time.
import /src/report { Request }
import /src/verdicts { Minimums }
import ./reports { Export, stages }

pub type Serial = a | b | c
pub type StageName = servo | final

pub type Step =
  | pass(StageName, in_other_slot: Bool)
  | fail(StageName, in_other_slot: Bool)
  | rework(StageName)
  | swap(is_media: Bool)
  | scrap

pub data Row { serial: Serial, step: Step }
pub type Rows = List<Row> where it.size <= 40

pub const any_sample = Request {
  stages,
  minimums: Minimums { drives: 1, retests: 1 },
  lists_all_lots: true,
}

// A swap goes in the lots file, and any other step in the log.
pub fn add_row(edit files: Export, row: Row, minute: Int) {
  time = "2027-01-06 08:{minute.zero_pad(2)}:00"
  cells = match row.step {
    :pass(stage, is_other) => "{stage.name},T1,{Int(is_other)},pass,"
    :fail(stage, is_other) => "{stage.name},T1,{Int(is_other)},fail,E{minute % 2}"
    :rework(stage) => "{stage.name},,,rework,"
    :scrap => ",,,scrap,"
    :swap(is_media) => {
      files.lots.push("{row.serial.name},{if is_media { "media" } else { "heads" }},H1,{time}")
      return
    }
  }

  files.log.push("{time},{row.serial.name},{cells}")
}
