// How the page puts things into words.
import printf
import time
import ./rules/pairs { Pair }
import ./rules/sides { Side }

pub fn size(bytes: Int) -> Text { printf.format_size(bytes, :decimal) }

pub fn files(count: Int) -> Text { count.with_noun("file", "files") }

// A listing that gives no times has every file at midnight, which isn't worth showing.
pub fn date(moment: Moment) -> Text {
  day = time.date(moment)
  clock = time.time_of_day(moment)
  if moment == day.start_of_day() { return "{day}" }
  "{day} {clock.hour.zero_pad(2)}:{clock.minute.zero_pad(2)}"
}

// How one side's file differs from the other's.
pub fn difference(pair: Pair, side: Side) -> Text {
  match pair.kind() {
    :identical => ""
    :edited if pair.newer_side() is none => "differs"
    :edited => if pair.newer_side() == side { "newer" } else { "older" }
    :renamed => "renamed"
    :moved => "moved"
    :moved_and_edited => if pair.newer_side() == side { "moved, newer" } else { "moved, differs" }
    :only(_) => "only here"
  }
}
