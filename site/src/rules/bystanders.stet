// One side's left-out files, which a step for a whole folder has to reckon with.
import ./exclusions { LeftOut }
import ./names { Casing, Names }
import ./steps { Load }

// Each file's path and pattern. They're in order, so that a folder's are together.
pub type Bystanders { sorted: List<(Text, Text)>, names: Names }

pub fn Bystanders.new(left_out: LeftOut, casing: Casing) -> Bystanders {
  Bystanders { sorted: left_out.into_list().sorted(), names: Names(casing, left_out.keys()) }
}

// Their paths go on from the folder's.
pub fn Bystanders.inside(self, folder: Str) -> LeftOut {
  rest = @sorted[@sorted.partition_point(((path, _)) => path < folder)..]
  found = rest[..rest.partition_point(((path, _)) => path.starts_with(folder))]
  Map.of(found, ((path, pattern)) => ("{path.trim_prefix(folder)}", pattern))
}

pub fn Bystanders.noted_on(self, take load: Load) -> Load {
  if load.is_folder() { load.left_out = @inside(load.from) }
  load
}

// Whether a folder can move with those that are in it. No others may be at its new path, and each
// needs a name there that no other file has. `wanted` has the kept files' final names.
pub fn Bystanders.allow_move(self, from: Str, to: Str, wanted: Names) -> Bool {
  casing = @names.casing
  riders = @inside(from).keys()
  keys = Set.of(riders.map(rest => casing.key(from + rest)))
  target = casing.key(to)

  // If one has another spelling of the folder, only the disk knows whether it goes along.
  @names.count(from) == keys.size
    and @names.count(to) == keys.keys().count(key => key.starts_with(target))
    and riders.all(rest => wanted.is_free(to + rest))
}

// Where they are once these loads have moved.
pub fn Bystanders.after(self, moving: [Load]) -> Bystanders {
  var left_out = Map.of_pairs(@sorted)
  for load in moving {
    for rest, _ in load.left_out { left_out.swap_remove(load.from + rest) }
  }

  for load in moving {
    for rest, pattern in load.left_out { left_out[load.to + rest] = pattern }
  }

  Bystanders(left_out, @names.casing)
}
