// Puts one side's moves in an order in which each finds its new name free. A folder that moves is
// treated as one file, so nothing can be put into it that it would then carry off.
import ./names { Casing, Names }
import ./paths
import ./steps { Load, Verb }

// `staying` has the files that don't move.
pub fn order(loads: [Load], staying: [Text], casing: Casing) -> List<(Verb, Load)> {
  var mover = Mover {
    casing,
    now: Names(casing, staying + loads.map(load => load.source())),
    finally: Names(casing, loads.map(load => load.target())),
    waiting: Map.of(loads, load => (casing.key(load.target()), load)),
  }

  // What's left after this is waiting in circles, as two files that swap names do.
  for load in loads { mover.fill(load.target()) }
  for load in loads { mover.break_circle(load.target()) }
  for load in loads { mover.fill(load.target()) }
  mover.done
}

type Mover {
  casing: Casing,
  now: Names,
  finally: Names,
  // The moves that are still to make, by the key of the name that each wants.
  waiting: Map<Text, Load>,
  temporary_names: Set<Text> = Set(),
  done: List<(Verb, Load)> = [],
}

// Makes the move that wants this name if it can, then the one that wants the name that has just
// come free, and so on.
fn Mover.fill(edit self, name: Str) {
  var wanted: Text = name
  while @now.is_free(wanted) {
    load = @waiting.swap_remove(@casing.key(wanted)) else return
    wanted = load.source()
    @carry_out(if @temporary_names.has(wanted) { :unpark } else { :move }, load)
  }
}

fn Mover.break_circle(edit self, wanted: Str) {
  @fill(wanted)
  key = @casing.key(wanted)
  load = @waiting.swap_remove(key) else return
  temporary = @new_temporary_name(load.from) + if load.is_folder() { "/" } else { "" }
  @carry_out(:park, Load { ..load, to: temporary })
  @waiting[key] = Load { ..load, from: temporary }
  @fill(load.source())
}

fn Mover.carry_out(edit self, verb: Verb, load: Load) {
  @now.remove(load.source())
  @now.add(load.target())
  @done.push((verb, load))
}

// It's at the top, where it can't keep a folder alive whose name is wanted.
fn Mover.new_temporary_name(edit self, path: Str) -> Text {
  var number = @temporary_names.size + 1
  loop {
    name = names.fitted("temp-{number}-{paths.name(path)}")
    if @now.is_free(name) and @finally.is_free(name) and @temporary_names.add(name) { return name }
    number += 1
  }
}
