// The steps of a checklist.
import ./exclusions { LeftOut }
import ./pairs { File }
import ./paths
import ./rehearsal { Action }
import ./sides { Place, Side }
import ./stamps { Stamp }

pub type Phase = clearing | moving | copying | deleting

// To park something is to move it to a temporary name.
pub type Verb = move | park | unpark | add | replace(loser: Stamp) | delete

pub fn Verb.is_move(self) -> Bool { self is :move | :park | :unpark }
pub fn Verb.is_copy(self) -> Bool { self is :add | :replace(_) }

// A file or a whole folder, and where it's going. The paths of `files` go on from `from` and `to`,
// so a lone file's is empty. So do those of a folder's left-out files, which go along if it moves,
// and are skipped if it's copied or deleted.
pub data Load { from: Text, to: Text, files: List<File>, left_out: LeftOut = LeftOut() }

pub fn Load.of_file(file: File, to: Str) -> Load {
  Load { from: file.path, to, files: [File { path: "", stamp: file.stamp }] }
}

pub fn Load.is_folder(self) -> Bool { paths.is_folder(@from) }

// These have no final slash, as a file's path has none.
pub fn Load.source(self) -> Text { @from.trim_suffix("/") }
pub fn Load.target(self) -> Text { @to.trim_suffix("/") }

// `side` is the one that changes. `emptied` has the folders that this step leaves with no files,
// innermost first. They have to be removed, since a later step may need one of their names.
pub data Step {
  phase: Phase,
  verb: Verb,
  side: Side,
  load: Load,
  emptied: List<Text> = [],
  replaces_newer: Bool = false,
}

pub fn Step.source_side(self) -> Side {
  if @verb.is_copy() { @side.other() } else { @side }
}

// The files that it acts on, by their paths within its load.
pub fn Step.paths(self) -> List<Text> {
  @load.files.map(file => file.path) + if @verb.is_move() { @load.left_out.keys() } else { [] }
}

// Where it takes what has this path within its load, and where it puts it.
pub fn Step.source(self, rest: Str) -> Place {
  Place { side: @source_side(), path: @load.from + rest }
}

pub fn Step.target(self, rest: Str) -> Place { Place { side: @side, path: @load.to + rest } }

pub fn Step.actions(self) -> List<Action> { @paths().map(rest => @action_on(rest)) }

fn Step.action_on(self, rest: Str) -> Action {
  (from, to) = (@source(rest), @target(rest))
  match @verb {
    :move | :park | :unpark => :move_file(from, to)
    :add | :replace(_) => :copy_file(from, to)
    :delete => :delete_file(from)
  }
}
