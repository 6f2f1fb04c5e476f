import ./helpers { folders }

fn drawn_at(row: Str, visible: [Text]) -> List<(Int, Int)> {
  files = folders("new/a=1 new/b=2 docs/c=3 docs/d=4", "old/a=1 old/b=2 c=3 docs/d=4")
  ribbons = Facing(matching.compare(files)).ribbons(visible)
  (ribbons.get(row) else []).map(ribbon => (ribbon.rows.left, ribbon.rows.right))
}

test "a moved folder has one ribbon, which both of its rows draw" {
  visible: List<Text> = ["new/", "new/a", "new/b", "old/", "old/a", "old/b"]
  expect drawn_at("new/", visible) == [(0, 3)] and drawn_at("old/", visible) == [(-3, 0)]
  expect drawn_at("new/a", visible).is_empty()
}

test "a closed folder stands for a file in it, but an open one doesn't" {
  expect drawn_at("c", ["docs/", "new/", "old/", "c"]) == [(-3, 0)]
  expect drawn_at("c", ["docs/", "docs/d", "c"]).is_empty()
}
