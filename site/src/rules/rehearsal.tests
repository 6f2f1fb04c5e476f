fn at(path: Str) -> Place { Place { side: :left, path } }
fn moving(from: Str, to: Str) -> Action { :move_file(at(from), at(to)) }

// Files a and b are listed. `finish` gives each final path, and the file whose contents it has.
fn goal(finish: [(Str, Str)], casing: Casing = :ignored) -> Goal {
  Goal {
    start: Map.of(["a", "b"], path => (at(path), at(path))),
    finish: Map.of(finish, ((path, contents)) => (at(path), at(contents))),
    casing,
  }
}

test "a swap only passes if it goes through a third name" {
  swapped = goal([("a", "b"), ("b", "a")])
  expect passes(swapped, [moving("a", "t"), moving("b", "a"), moving("t", "b")])
  expect not passes(swapped, [moving("a", "b"), moving("b", "a")])
}

test "only a file that isn't kept can be replaced or deleted" {
  expect passes(goal([("a", "a"), ("b", "a")]), [:copy_file(at("a"), at("b"))])
  expect passes(goal([("a", "a")]), [:delete_file(at("b"))])
  expect not passes(goal([("a", "a"), ("c", "b")]), [
    :copy_file(at("b"), at("c")), :delete_file(at("b")),
  ])
}

test "a kept file can't be written over under another spelling" {
  finish = [("a", "a"), ("A", "b")]
  expect not passes(goal(finish), [moving("b", "A")])
  expect passes(goal(finish, casing: :respected), [moving("b", "A")])
}

test "a checklist that stops short, or names a missing file, doesn't pass" {
  expect not passes(goal([("a", "a")]), [])
  expect not passes(goal([("a", "a"), ("b", "b")]), [:delete_file(at("c"))])
}

test "a left-out file may be moved, but not deleted, replaced or copied" {
  only_a = Goal { ..goal([("a", "a")]), left_out: [at("b")] }
  expect passes(only_a, []) and passes(only_a, [moving("b", "c")])
  expect not passes(only_a, [:delete_file(at("b"))])
  expect not passes(only_a, [:copy_file(at("b"), at("c"))])
  name = each("b", "B")
  expect not passes(Goal { ..goal([(name, "a")]), left_out: [at("b")] }, [moving("a", name)])
}
