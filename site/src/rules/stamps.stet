// A listing doesn't show what's in a file, so its size and date have to stand for its contents.
import time

pub data Stamp { size: Size, modified: Moment }

// How exactly a listing gives its dates.
pub table Precision | ms: Int {
  second            | 1000
  minute            | 60_000
  day               | 86_400_000
}

pub fn Stamp.rounded_down(self, precision: Precision) -> Stamp {
  Stamp { ..self, modified: @modified - Duration.from_ms(@modified.ms().floor_mod(precision.ms)) }
}

// Reads a count of bytes, such as 1204 or 1,204. A rounded size such as 1.2K is refused, since it
// would make different files look the same.
pub fn read_size(text: Str) -> Size? {
  groups = text.split(',').list()
  if groups[1..].any(group => group.size != 3) { return none }
  Size.of(try text.replace(",", "").parse_digits(10))
}

// One with no time zone is read as if it were in UTC.
pub data Date { moment: Moment, precision: Precision, has_zone: Bool }

// Whether this has no time, and the other is a time on its day.
pub fn Date.is_day_of(self, other: Date) -> Bool {
  @precision is :day
    and other.precision is not :day
    and 0 <= other.moment.ms() - @moment.ms() < @precision.ms
}

// Reads a date that has its year first, with or without a time and an offset from UTC. Other orders
// are refused, since 03/04/2026 could be in March or in April.
pub fn read_date(text: Str) -> Date? {
  day_text = text.first_bytes(10)
  day = try time.Date.parse(day_text.replace("/", "-"))
  rest = text.trim_prefix(day_text)
  if rest.is_empty() {
    return Date { moment: day.start_of_day(), precision: :day, has_zone: false }
  }

  if rest[0] is not (' ' | 'T' | '+') { return none }

  zoned = rest[1..].trim()
  (clock, _) = zoned.cut_in(zone_starts)
  (time_of_day, precision) = try read_clock(clock)
  zone = zoned.trim_prefix(clock).trim()
  offset = try read_offset(zone)
  Date { moment: day.at(time_of_day) - offset, precision, has_zone: zone != "" }
}

const zone_starts = ascii_set(" Z+-")

// Fractions of a second are dropped, since few disks agree on them.
fn read_clock(text: Str) -> (time.TimeOfDay, Precision)? {
  (whole, fraction) = text.cut('.')
  if fraction is some(digits) and not digits.bytes.all(byte => byte.is_digit()) { return none }
  match whole.split(':').list().map(part => part.parse_digits(10)) {
    [some(hour), some(minute)] => (try time.TimeOfDay.of(hour, minute, 0), :minute)
    [some(hour), some(minute), some(second)] =>
      (try time.TimeOfDay.of(hour, minute, second), :second)
    else => none
  }
}

fn read_offset(text: Str) -> Duration? {
  if text is "" | "Z" | "UTC" { return 0s }
  if text[0] is not ('+' | '-') { return none }
  digits = text[1..].replace(":", "")
  if digits.size != 4 { return none }
  number = try digits.parse_digits(10)
  minutes = number / 100 * 60 + number % 100
  1m * if text[0] == '-' { -minutes } else { minutes }
}
