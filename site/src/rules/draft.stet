// The steps so far, and what each disk will have on it once they're done.
import ./names { Casing, Names }
import ./paths
import ./sides { Side, Sided }
import ./steps { Step }

pub type Draft { disks: Sided<Disk>, pub readonly steps: List<Step> }

pub fn Draft.new(files: Sided<List<Text>>, casing: Casing) -> Draft {
  Draft { disks: Sided.by(side => Disk(files.at(side), casing)), steps: [] }
}

pub fn Draft.files_in(self, side: Side, folder: Str) -> Int { @disks.at(side).names.count(folder) }

pub fn Draft.add(edit self, take step: Step) {
  edit disk = @disks.at(step.side)
  for rest in step.paths() {
    if not step.verb.is_copy() { disk.remove(step.load.from + rest) }
    if step.verb.is_move() or step.verb is :add { disk.add(step.load.to + rest) }
  }

  step.emptied = disk.take_empty(folders_left(step))
  @steps.push(step)
}

// The folders that a step takes files out of, and leaves behind.
fn folders_left(step: Step) -> List<Text> {
  if step.verb.is_copy() { return [] }
  if step.verb.is_move() { return paths.folders_above(step.load.from) }
  paths.count_by_folder(step.load.files.map(file => step.load.from + file.path)).keys()
}

// Docs/ may or may not be empty while docs/ has files, since it depends on the disk. Such a folder
// waits in `maybe_empty` until both are.
type Disk { names: Names, as_spelled: Names, maybe_empty: Set<Text> = Set() }

fn Disk.new(files: [Text], casing: Casing) -> Disk {
  Disk { names: Names(casing, files), as_spelled: Names(:respected, files) }
}

fn Disk.add(edit self, file: Str) {
  @names.add(file)
  @as_spelled.add(file)
}

fn Disk.remove(edit self, file: Str) {
  @names.remove(file)
  @as_spelled.remove(file)
}

// Returns the folders that are now certain to be empty, innermost first.
fn Disk.take_empty(edit self, just_left: [Text]) -> List<Text> {
  for folder in just_left {
    if @as_spelled.count(folder) == 0 { @maybe_empty.add(folder) }
  }

  empty = @maybe_empty.keys().filter(folder => @names.count(folder) == 0)
  for folder in empty { @maybe_empty.swap_remove(folder) }
  empty.sorted_by(folder => -folder.count("/"))
}
