import ./choices { Choice }
import ./helpers { folders, left_wins, right_wins, settled }

fn written(
  left: Str,
  right: Str,
  made: [(Str, Choice)] = [("", left_wins)],
  list: Str = "",
) -> List<Text> {
  (files, left_out) = helpers.leaving_out(list, folders(left, right))
  (write(files, settled(files, made, left_out: left_out)) else panic("the rehearsal failed")).map(
    step => {
      load = step.load
      route = if load.from == load.to { load.to } else { "{load.from} {load.to}" }
      "{step.side.name}: {word(step.verb)} {route}{step.emptied.map(it => " -{it}").join("")}"
    }
  )
}

table word(verb: steps.Verb) -> Str {
  :move       => "move"
  :park       => "park"
  :unpark     => "unpark"
  :add        => "add"
  :replace(_) => "replace"
  :delete     => "delete"
}

test "moves come first, then copies, and deletions last" {
  expect written("edit=2 new=4 l=5", "r=6 edit=3 old=4")
    == ["right: move old new", "right: replace edit", "right: add l", "right: delete r"]
}

test "an exception goes the other way" {
  expect written("a=1 b=2", "a=3 b=4", made: [("b", right_wins), ("", left_wins)])
    == ["left: replace b", "right: replace a"]
}

test "nothing is done about undecided or identical files" {
  expect written("a=1 b=2", "a=3", made: []).is_empty() and written("a=1", "a=1").is_empty()
}

test "swapped names go through a temporary name that no file has" {
  expect written("a=1 b=2 TEMP-1-a=3", "a=2 b=1 TEMP-1-a=3")
    == ["right: park a temp-2-a", "right: move b a", "right: unpark temp-2-a b"]
}

test "a circle of three needs one temporary name, and a chain needs none" {
  expect written("b=1 c=2 a=3", "a=1 b=2 c=3")
    == ["right: park a temp-1-a", "right: move c a", "right: move b c", "right: unpark temp-1-a b"]
  expect written("b=1 c=2 d=3", "a=1 b=2 c=3")
    == ["right: move c d", "right: move b c", "right: move a b"]
}

test "a change of capitals goes through a temporary name" {
  expect written("A=1", "a=1") == ["right: park a temp-1-a", "right: unpark temp-1-a A"]
}

test "a file is moved away before another is copied to its name" {
  expect written("a=2 backup=1", "a=1") == ["right: move a backup", "right: add a"]
}

test "a loser is deleted first if deleting it last would take the winner with it" {
  expect written("README=1", "Readme=2") == ["right: delete Readme", "right: add README"]
}

test "a file that moved and changed is moved and then replaced" {
  expect written("a=1@1", "x/y/a=1") == ["right: move x/y/a a -x/y/ -x/", "right: replace a"]
}

test "a whole folder is moved, copied or deleted in one step" {
  expect written("new/a=1 new/s/b=2 n/a=3 n/b=4", "old/a=1 old/s/b=2 d/e=5 d/s/f=6")
    == ["right: move old/ new/", "right: add n/", "right: delete d/ -d/s/ -d/"]
}

test "a folder with an exception in it goes file by file" {
  expect written("y/a=1 y/b=2 y/c=3", "x/a=1 x/b=2 x/c=3", made: [
    ("", left_wins),
    ("y/c", right_wins),
  ]) == ["left: move y/c x/c", "right: move x/a y/a", "right: move x/b y/b"]
}

test "a dropped file doesn't ride along with its folder" {
  expect written("y/a=1 y/b=2", "x/a=1 x/b=2 x/junk=3")
    == ["right: delete x/junk", "right: move x/ y/"]
}

test "swapped folders go through a temporary name" {
  expect written("x/a=1 y/a=2", "x/a=2 y/a=1")
    == ["right: park x/ temp-1-x/", "right: move y/ x/", "right: unpark temp-1-x/ y/"]
}

test "so does a folder that moves into itself" {
  expect written("x/y/a=1", "x/a=1") == ["right: park x/ temp-1-x/", "right: unpark temp-1-x/ x/y/"]
}

test "folders that differ in capitals are removed once both are empty" {
  expect written("f=1 g=2", "X/f=1 x/g=2") == ["right: move X/f f", "right: move x/g g -X/ -x/"]
}

test "there's no checklist if two kept files were given one name" {
  files = folders("a=1", "a=2")
  var broken = settled(files, [("", :both)])
  for edit kept in broken.kept { kept.path = "a" }
  expect write(files, broken) is none
}

test "a goal is refused if the other side doesn't get a kept file" {
  chosen = settled(folders("added=1 edited=2 new=4", "edited=3 old=4"), [("", left_wins)])
  var disks = finish(chosen)
  expect protects_all(disks, chosen)
  place = Place { side: :right, path: each("added", "edited", "new") }
  disks[place] = place
  expect not protects_all(disks, chosen)
  disks.swap_remove(place)
  expect not protects_all(disks, chosen)
}

test "a temporary name isn't too long for a disk" {
  (a, b) = ("あ".repeat(85), "い".repeat(85))
  expect written("{a}=1 {b}=2", "{a}=2 {b}=1")[0] == "right: park {a} temp-1-{"あ".repeat(82)}"
}

test "a kept file gives way to a left-out one, and to a folder that holds one" {
  expect written("Y.TMP=1", "y.tmp=2", list: "*.tmp")
    == ["left: move Y.TMP Y (L).TMP", "right: add Y (L).TMP"]
  expect written("out=1", "out/x.tmp=2", list: "*.tmp")
    == ["left: move out out (L)", "right: add out (L)"]
}

test "a folder that holds left-out files is still one step, and is never called empty" {
  expect written(
    "new/a=1 new/b=2 n/a=3 n/b=4 n/x=7",
    "old/a=1 old/b=2 old/x=8 d/e=5 d/s/f=6 d/x=9",
    list: "x",
  ) == ["right: move old/ new/", "right: add n/", "right: delete d/ -d/s/"]
  expect written("a=1", "d/a=1 d/x=2", list: "x") == ["right: move d/a a"]
}

test "a folder with left-out files can change its capitals, or move into or out of itself" {
  (from, to) = each(("d/", "D/"), ("d/", "d/e/"), ("d/e/", "d/"))
  expect written("{to}a=1", "{from}a=1 {from}x=2", list: "x") is [first, last]
    and first.starts_with("right: park {from} ")
    and last.ends_with("/ {to}")
}

test "files go one by one into a folder that has left-out files" {
  expect written("new/a=1 new/b=2 n/a=3 n/b=4", "old/a=1 old/b=2 new/x=5 n/x=6", list: "x") == [
    "right: move old/a new/a",
    "right: move old/b new/b -old/",
    "right: add n/a",
    "right: add n/b",
  ]
}

test "a left-out file doesn't go along to a name that a kept file is to have" {
  expect written("new/a=1 new/b=2 new/X=3", "old/a=1 old/b=2 old/x=4", list: "x")
    == ["right: move old/a new/a", "right: move old/b new/b", "right: add new/X"]
}

test "a temporary name isn't that of a left-out file" {
  expect written("a=1 b=2", "a=2 b=1 temp-1-a=3", list: "temp*")[0] == "right: park a temp-2-a"
}

test "a file whose new name matches the list isn't copied by a step that skips such names" {
  expect written("n/a=1@1 n/A=2 n/b(1)=3", "", list: "*(*)")
    == ["left: move n/A n/A (L)", "right: add n/A (L)", "right: add n/a"]
}
