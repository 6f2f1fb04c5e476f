// Follows a checklist as she would, knowing nothing but its text.
import ./rules/exclusions
import ./rules/model_disk { Disk, Entry }
import ./rules/sides { Side, Sided }
import ./rules/stamps { Stamp }

pub const titles = Sided<Text> { left: "Laptop", right: "Shared drive" }

// A file that a step deleted or wrote over.
pub data Gone { side: Side, stamp: Stamp, replaced_by: Stamp? = none }

type Deed = rename | move | add | replace | delete
data Order { deed: Deed, side: Side, is_folder: Bool }

pub fn follow(edit disks: Sided<Disk>, checklist: Str) -> List<Gone> {
  var gone = List<Gone>()
  paragraphs = checklist.split_text("\n\n")
  for number in 1..paragraphs.size {
    rows = paragraphs[number].lines()
    order = understand(rows[0].trim_prefix("[ ] {number}. "))
    note = rows.get(2) else ""
    gone += carry_out(edit disks, order, rows[1].trim_prefix("    "), note)
    remove_folders(edit disks.at(order.side), note)
  }

  gone
}

fn understand(command: Str) -> Order {
  for side in Side.all {
    (here, there) = (titles.at(side), titles.at(side.other()))
    meanings: List<(Text, Deed)> = [
      ("Rename a file on {here}", :rename),
      ("Rename a folder on {here}", :rename),
      ("Move a file on {here}", :move),
      ("Move a folder on {here}", :move),
      ("Move a file to a temporary name on {here}", :move),
      ("Move a folder to a temporary name on {here}", :move),
      ("Move a file to its final name on {here}", :move),
      ("Move a folder to its final name on {here}", :move),
      ("Copy a file from {there} to {here}", :add),
      ("Copy a folder from {there} to {here}", :add),
      ("Copy all but the left-out files in a folder from {there} to {here}", :add),
      ("Copy a file from {there} over the one on {here}", :replace),
      ("Delete a file on {here}", :delete),
      ("Delete the listed files in a folder on {here}", :delete),
      ("Delete all but the left-out files in a folder on {here}", :delete),
    ]

    for (wording, deed) in meanings {
      if command == wording {
        return Order { deed, side, is_folder: command.contains("folder") }
      }
    }
  }

  panic("she can't tell what “{command}” means")
}

fn carry_out(edit disks: Sided<Disk>, order: Order, route: Str, note: Str) -> List<Gone> {
  is_move = order.deed is :rename | :move
  ends = route.split_text(" → ")
  expect ends.size == if is_move { 2 } else { 1 }
  (from, to) = (ends[0].trim_suffix("/"), ends[ends.size - 1].trim_suffix("/"))
  expect order.deed is not :rename or folder_of(from) == folder_of(to)

  source = if order.deed is :add | :replace { order.side.other() } else { order.side }
  named = copy disks.at(source).find(from) else panic("there's no {from}")
  whole = disks.at(source).branch(from)
  left_out = left_out_of(whole, from, note, if is_move { "It takes along" } else { "Skip" })
  rest = whole.filter(it => it.stamp is not none and not left_out.has(it))
  carried = if is_move or left_out.is_empty() { whole } else { rest }
  files = rest.filter_map(it => it.stamp)
  expect order.is_folder == (named.stamp is none)
  total = "    {files.size.with_noun("file", "files")}, {files.sum(it => it.size)} B."
  expect order.is_folder == note.starts_with(total)

  edit disk = disks.at(order.side)
  if order.deed is :delete {
    disk.entries.retain(it => it.stamp is none or not carried.has(it))
    return files.map(stamp => Gone { side: order.side, stamp })
  }

  var gone = List<Gone>()
  if order.deed is :replace {
    stamp = copy disk.find(to)?.stamp else panic("there's no {to} to replace")
    expect note.contains("replaced is the newer one") == (stamp.modified > files[0].modified)
    gone.push(Gone { side: order.side, stamp, replaced_by: files[0] })
    disk.remove_one(to)
  }

  expect disk.find(to) is none
  if is_move {
    expect not disk.fold(to).starts_with(disk.fold("{from}/"))
    disk.entries.retain(it => not carried.has(it))
  }

  for entry in carried {
    expect disk.create(Entry { ..entry, path: to + entry.path[from.size..] })
  }

  gone
}

// The files in a folder that its note calls left out. It has to say how many there are.
fn left_out_of(branch: [Entry], folder: Str, note: Str, verb: Str) -> List<Entry> {
  quoted = note.split_text("“")
  list = exclusions.read(quoted[1..].map(it => it.cut_text("”").0).join("\n"))
  found = branch.filter(it => {
    it.stamp is not none and not list.among(["{it.path[folder.size..]}"]).is_empty()
  })

  expect (quoted.size > 1)
    == note.contains("{verb} {found.size.with_noun("file", "files")} left out by")
  found
}

fn folder_of(path: Str) -> Str {
  if path.has('/') { path.cut_last('/').0 } else { "" }
}

// She takes the note's word that a folder has no files, and removes it with all that's in it.
fn remove_folders(edit disk: Disk, note: Str) {
  sentences = note.split_text("Then remove ")
  for sentence in sentences[1..] {
    (folder, some(_)) = sentence.cut_text("/, which has no files left.") else panic("remove what?")
    inside = disk.branch(folder)
    expect inside.all(it => it.stamp is none)
    disk.entries.retain(it => not inside.has(it))
  }
}
