import ./choices { Choice }
import ./helpers { folders }
import ./samples { Sample }

fn drawn_at(row: Str, visible: [Text]) -> List<(Int, Int)> {
  files = folders("new/a=1 new/b=2 docs/c=3 docs/d=4", "old/a=1 old/b=2 c=3 docs/d=4")
  ribbons = Facing(helpers.compared(files)).ribbons(visible)
  (ribbons.get(row) else []).map(ribbon => (ribbon.rows.left, ribbon.rows.right))
}

test "a moved folder has one ribbon, which both of its rows draw" {
  visible: List<Text> = ["new/", "new/a", "new/b", "old/", "old/a", "old/b"]
  expect drawn_at("new/", visible) == [(0, 3)] and drawn_at("old/", visible) == [(-3, 0)]
  expect drawn_at("new/a", visible).is_empty()
}

test "a closed folder stands for a file in it, but an open one doesn't" {
  expect drawn_at("c", ["docs/", "new/", "old/", "c"]) == [(-3, 0)]
  expect drawn_at("c", ["docs/", "docs/d", "c"]).is_empty()
}

fn names_of(left: Str, right: Str, folder: Text) -> Set<Text> {
  Set.of(Facing(helpers.compared(folders(left, right))).names_of(folder))
}

test "folders that swapped names share a choice, as does one that only moved into itself" {
  expect names_of("x/a=1 y/a=2", "x/a=2 y/a=1", "x/").keys() == ["x/", "y/"]
  expect names_of("x/y/a=1", "x/a=1", "x/y/").keys() == ["x/y/", "x/"]
}

test "clearing the exceptions spares only the folders whose files are all left out" {
  (files, left_out) = helpers.leaving_out("x", folders("all/x=1 some/x=2 some/a=3", "k=4"))
  found = helpers.compared(files)
  var chosen = helpers.choose(found.pairs, ["all/", "some/", "gone/"].map(it => (it, Choice.both)))
  Facing(found).clear_exceptions(edit chosen, paths.top, found.pairs, left_out)
  expect chosen.on_folders.keys() == ["all/"]
}

fn folders_in(sample: Sample) -> List<Text> {
  paths.count_by_folder(sample.files.left.keys() + sample.files.right.keys()).keys()
}

test "a folder's choice reaches only its own files, by whichever name it's made" (seed: u32) {
  set_time_limit(120s)
  for sample in samples.generate(seed, 3) {
    facing = Facing(helpers.compared(sample.files))
    for folder in folders_in(sample) {
      for name in facing.names_of(folder) {
        expect facing.names_of(name).has(folder)
        for side in Side.all {
          moved_to = facing.twin(side.other(), folder) else folder
          reached = sample.files.at(side).keys().filter(path => path.starts_with(name))
          expect reached.all(path => path.starts_with(folder) or path.starts_with(moved_to))
        }
      }
    }
  }
}

test "making an exception and clearing it leaves the choices as they were" (seed: u32) {
  set_time_limit(120s)
  for sample in samples.generate(seed, 3) {
    facing = Facing(helpers.compared(sample.files))
    for inner in folders_in(sample) {
      for outer in [paths.top] + paths.folders_above(inner) {
        // Under two names, one folder can't be an exception to itself.
        if facing.names_of(inner).any(name => facing.names_of(outer).has(name)) { continue }

        var before = Choices {}
        for name in facing.names_of(outer) { before.set_folder(name, helpers.left_wins) }
        var after = copy before
        for name in facing.names_of(inner) { after.set_folder(name, helpers.right_wins) }
        facing.clear_exceptions(edit after, outer, sample.pairs)
        expect after == before
      }
    }
  }
}
