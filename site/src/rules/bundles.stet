// Turns the steps for a folder's files into one step for the folder.
import ./pairs { File }
import ./paths
import ./steps { Load }

// A folder, where it would go, and how many of the files would go that way.
pub data Bundle { from: Text, to: Text, count: Int }

// Each of `loads` is one file. It joins the outermost of its folders that `is_whole` accepts.
pub fn bundle(loads: [Load], is_whole: fn(Bundle) -> Bool) -> List<Load> {
  var counts = Map<(Text, Text), Int>()
  for load in loads {
    for route in folder_routes(load) { counts.increment(route) }
  }

  counts.retain((route, count) => is_whole(Bundle { from: route.0, to: route.1, count }))

  var bundled = Map<Text, Load>()
  for load in loads.sorted_by(it => it.from) {
    routes = folder_routes(load)
    (from, to) = routes.first_where(route => counts.has(route)) else (load.from, load.to)
    file = File { path: load.from.trim_prefix(from), stamp: load.files[0].stamp }
    bundled.get_or_insert(from, Load { from, to, files: [] }).files.push(file)
  }

  bundled.values()
}

fn folder_routes(load: Load) -> List<(Text, Text)> {
  if load.from != load.to { return paths.folder_moves_between(load.from, load.to) }
  paths.folders_above(load.from).map(folder => (folder, folder))
}
