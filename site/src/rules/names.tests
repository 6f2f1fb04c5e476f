test "a name is taken by a file, by a folder, or by a file where its folder would be" {
  names = Names(:respected, ["art/logo.svg", "notes"])
  expect not names.is_free(each("art/logo.svg", "art", "notes/monday"))
  expect names.is_free(each("art/logo", "Notes", "notes2/monday"))
}

test "on most disks, capitals and the spelling of an accent make no difference" {
  names = Names(:ignored, ["Art/Été.svg"])
  expect not names.is_free(each("art/été.SVG", "ART", "Art/E\u{301}té.svg"))
  expect names.is_free("art/ete.svg")
}

test "a folder's name is free once its last file has gone" {
  var names = Names(:ignored, ["art/a", "art/b"])
  names.remove("art/a")
  expect not names.is_free("art")
  names.remove("art/b")
  expect names.is_free("art")
}

test "an alternative tags the name that's in the way" {
  names = Names(:ignored, ["v1.0/plan.txt", "v1.0/plan (L).txt", ".env", "notes"])
  expect names.alternative("v1.0/Plan.txt", "L") == "v1.0/Plan (L 2).txt"
  expect names.alternative(".env", "L") == ".env (L)"
  expect names.alternative("notes/a.txt", "L") == "notes (L)/a.txt"
  expect names.alternative("free", "L") == "free"
}

test "a tag can't add a folder to a path" {
  expect as_tag("Z:/Zoë/..") == "Z Zoë" and as_tag("//") == "other"
}
