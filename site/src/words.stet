// How the page puts things into words.
import printf
import time
import ./rules/pairs { File, Kind, Pair }
import ./rules/sides { Side }

pub fn size(bytes: Int) -> Text { printf.format_size(bytes, :decimal) }

pub fn total_size(all: [File]) -> Text {
  var total = 0
  for file in all {
    total = total.checked_add(file.stamp.size) else return "over 9 EB"
  }

  size(total)
}

pub fn files(count: Int) -> Text { count.with_noun("file", "files") }

// A listing that gives no times has every file at midnight, which isn't worth showing.
pub fn date(moment: Moment) -> Text {
  day = time.date(moment)
  clock = time.time_of_day(moment)
  if moment == day.start_of_day() { return "{day}" }
  "{day} {clock.hour.zero_pad(2)}:{clock.minute.zero_pad(2)}"
}

// How one side's file differs from the other's.
pub fn difference(pair: Pair, side: Side) -> Text {
  age = match pair.newer_side() {
    some(newer) => if newer == side { "newer" } else { "older" }
    none if pair.left?.stamp.size == pair.right?.stamp.size => "date differs"
    none => "size differs"
  }

  match pair.kind() {
    :identical => "identical"
    :edited => age
    :renamed => "renamed"
    :moved => "moved"
    :moved_and_edited => "moved, {age}"
    :only(_) => "only here"
  }
}

// What happens to the file on the losing side.
pub table loss(kind: Kind) -> Str {
  :identical                   => "stays"
  :edited or :moved_and_edited => "to replace"
  :renamed                     => "to rename"
  :moved                       => "to move"
  :only(_)                     => "to delete"
}

// Why a merge leaves a file undecided, for its row and at more length.
pub table Doubt | brief: Str | reason: Str {
  tie           | "a tie"    | "they have the same date"
  time          | "no time"  | "they're from the same day, and one of their dates has no time"
  zone          | "no zone"  | "only one of their dates has a time zone"
}

pub fn doubt(pair: Pair) -> Doubt {
  if pair.lacks_a_time() { return :time }
  if pair.date(:left)?.has_zone == pair.date(:right)?.has_zone { :tie } else { :zone }
}

pub fn undecided(count: Int) -> Text {
  "{count.with_noun("difference has", "differences have")} no winner yet, and will be left alone."
}

pub fn changed(count: Int) -> Text {
  "{files(count)} changed since you chose, and will be left alone until you choose again."
}
