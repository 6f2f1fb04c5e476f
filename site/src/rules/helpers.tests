import ./listing { Files }
import ./sides { Sided }
import ./stamps { Stamp }

// In "a=5 art/b=7@2", a has 5 bytes, and art/b has 7 and was saved two days later.
pub fn folders(left: Str, right: Str) -> Sided<Files> {
  Sided { left: files(left), right: files(right) }
}

fn files(text: Str) -> Files {
  var found = Files()
  for word in text.words() {
    (path, some(rest)) = word.cut('=') else panic("a file needs a size")
    (size, day) = rest.cut('@')
    found[path] = stamp(size.to_int() else panic("that's no size"), day?.to_int() else 0)
  }

  found
}

pub fn stamp(size: Size, day: Int = 0) -> Stamp {
  Stamp { size, modified: Moment.epoch() + 24h * day }
}
