import ./choices { Choice, Choices }
import ./exclusions { LeftOut }
import ./listing { AsListed, Files, Listed }
import ./matching { Comparison, Guess }
import ./names { Casing }
import ./pairs { Pair }
import ./paths
import ./settlement { Settlement }
import ./sides { Sided }
import ./stamps { Date, Stamp }

// In "a=5 art/b=7@2", a has 5 bytes, and art/b has 7 and was saved two days later.
pub fn folders(left: Str, right: Str) -> Sided<Files> {
  Sided { left: files(left), right: files(right) }
}

fn files(text: Str) -> Files {
  var found = Files()
  for word in text.words() {
    (path, some(rest)) = word.cut('=') else panic("a file needs a size")
    (size, day) = rest.cut('@')
    found[path] = stamp(size.to_int() else panic("that's no size"), day?.to_int() else 0)
  }

  found
}

pub fn stamp(size: Size, day: Int = 0) -> Stamp {
  Stamp { size, modified: Moment.epoch() + 24h * day }
}

// Compares files whose listings said no more than their stamps do.
pub fn compared(both: Sided<Files>, rejected: [Guess] = []) -> Comparison {
  matching.compare(both, as_listed(both), rejected)
}

pub fn as_listed(both: Sided<Files>) -> Sided<AsListed> {
  Sided.by(side => Map.of_pairs(both.at(side).map((path, it) => (path, listed(it)))))
}

fn listed(exact: Stamp) -> Listed {
  Listed { root: "", date: Date { moment: exact.modified, precision: :second, has_zone: true } }
}

pub const left_wins = Choice.wins(:left)
pub const right_wins = Choice.wins(:right)
pub const as_on_left = Choice.merge(:left)
pub const as_on_right = Choice.merge(:right)

// Makes the choices in order. A file is named by its path on the left, or else on the right.
pub fn choose(pairs: [Pair], made: [(Str, Choice)]) -> Choices {
  var choices = Choices {}
  for (path, choice) in made {
    if paths.is_folder(path) {
      choices.set_folder(path, choice)
    } else {
      pair = pairs.first_where(it => it.left?.path == path)
        else pairs.first_where(it => it.right?.path == path)
        else panic("no file has that path")
      choices.set_file(pair, choice)
    }
  }

  choices
}

pub const tags = Sided<Text> { left: "L", right: "R" }

pub fn settled(
  files: Sided<Files>,
  made: [(Str, Choice)],
  casing: Casing = :ignored,
  left_out: Sided<LeftOut> = exclusions.nothing,
) -> Settlement {
  found = compared(files)
  settlement.settle(found.pairs, found.twins, choose(found.pairs, made), casing, tags, left_out)
}

// The files that remain, and those that the list leaves out.
pub fn leaving_out(list: Str, all: Sided<Files>) -> (Sided<Files>, Sided<LeftOut>) {
  left_out = Sided.by(side => exclusions.read(list).among(all.at(side).keys()))
  (Sided.by(side => all.at(side).filter((path, _) => not left_out.at(side).has(path))), left_out)
}
