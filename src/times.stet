// Times as the factory writes them.
import time

// Thailand has no daylight saving.
const thai_offset = 7h

// Thai software often writes 2027 as 2570. One such row among the others would turn a first attempt
// into a retest, so a year that can only be Buddhist Era is refused.
const first_refused_year = 2400

// A clock that was reset starts again in a year such as 1970 or 2000, which would turn a retest
// into a first attempt.
const first_year = 2002

// What a time that was refused has to be.
pub fn expected(text: Str) -> Text {
  if is_too_early(text) {
    return "in {first_year} or later, Thai time (a clock may have been reset)"
  }

  "a time such as 2027-01-06 14:30:00 or 2027-01-06T14:30:00+07:00, with a Western year"
}

// For an option. A type's message can't be built from `first_year`, so a test checks that this one
// agrees with `expected`.
pub type NotTooEarly = Text
  where not is_too_early(with_time_of_day(it)),
    "has to be in 2002 or later, Thai time (a clock may have been reset)"

fn is_too_early(text: Str) -> Bool { parse_any_year(text) is some(moment) and is_reset(moment) }

fn is_reset(moment: Moment) -> Bool { time.date(moment + thai_offset).year < first_year }

// Reads an RFC 3339 timestamp, or a date and a time of day with no offset, which is Thai time.
// Either may leave out the seconds.
pub fn parse(text: Str) -> Moment? {
  moment = try parse_any_year(text)
  if is_reset(moment) or time.date(moment).year >= first_refused_year { none } else { moment }
}

// On the command line, a date alone means midnight. In a file it would hide the order of attempts.
pub fn with_time_of_day(text: Str) -> Text {
  if time.Date.parse(text) is none { text } else { "{text} 00:00" }
}

fn parse_any_year(text: Str) -> Moment? {
  time.parse(text) else parse_thai_time(text) else parse_without_seconds(text)
}

// RFC 3339 needs the seconds, which go between the minute and the offset.
fn parse_without_seconds(text: Str) -> Moment? {
  minute = text.first_bytes("2027-01-06T08:00".size)
  offset = text[minute.size..]
  if offset.starts_with(".") { return none }  // A fraction of a minute isn't one of a second.
  time.parse("{minute}:00{offset}")
}

fn parse_thai_time(text: Str) -> Moment? {
  (date, time_of_day) = text.cut(if text.has('T') { 'T' } else { ' ' })
  (try time.Date.parse(date)).at(try time.TimeOfDay.parse(try time_of_day)) - thai_offset
}

// In Thai time, without any fraction of a second.
pub fn format(moment: Moment) -> Text {
  clock = time.time_of_day(moment + thai_offset)
  "{time.date(moment + thai_offset)} "
    + "{clock.hour.zero_pad(2)}:{clock.minute.zero_pad(2)}:{clock.second.zero_pad(2)}"
}

expect parse("2027-01-05T17:00:09.999Z").map(moment => format(moment)) == "2027-01-06 00:00:09"

test parse {
  "2027-01-06 07:30:00"       => time.parse("2027-01-06T00:30:00Z")
  "2027-01-06T06:59"          => time.parse("2027-01-05T23:59:00Z")
  "2027-01-06T09:00:00+09:00" => time.parse("2027-01-06T00:00:00Z")
  "2027-01-06T08:00+07:00"    => time.parse("2027-01-06T01:00:00Z")
  "2027-01-06T08:00.5Z"       => none
  "2027-01-06T08Z"            => none
  "2027-01-06T08:0๐Z"         => none
  "2002-01-01 00:00:00"       => time.parse("2001-12-31T17:00:00Z")
  "2001-12-31T17:00:00Z"      => time.parse("2001-12-31T17:00:00Z")
  "2001-12-31 23:59:59"       => none
  "2002-01-01T01:59:59+09:00" => none
  "0000-01-01 00:00:00"       => none
  "9999-12-31T23:59:59Z"      => none
  "2570-01-06 07:30:00"       => none
  "2027-02-30 07:30:00"       => none
  "06/01/2027 07:30:00"       => none
  "2027-01-06"                => none
}

test "a time means the same without its seconds, however the rest is written" {
  minute =
    "{each("2027", "2001", "2570")}-01-06{each("T", "t", " ")}{each("00:00", "23:59", "08:60")}"
  offset = each("", "Z", "z", "+07:00", "-05:30", "+0700", "-05", "+", "+25:00", "Zulu")
  expect parse("{minute}{offset}") == parse("{minute}:00{offset}")
  expect expected("{minute}{offset}") == expected("{minute}:00{offset}")
}
