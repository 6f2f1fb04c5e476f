// The screen where she compares the folders, and chooses between them.
import icons { Icon }
import text_search
import ../rules/pairs { Pair }
import ../rules/paths
import ../rules/sides { Side }
import ../session
import ../sources
import ../words
import ./dates { DateWarnings }
import ./details { Details }
import ./facing_trees { FacingTrees, starts_open }
import ./left_out { LeftOutFiles }
import ./roots { RootPicker }

pub view Compare() {
  var selected: Text = paths.top
  var search = ""
  var shows_identical = false
  live shown = files_to_show(session.pairs, @search, @shows_identical)

  // Each press goes on to the next one, and from the last to the first.
  fn select_undecided() {
    waiting = session.undecided.map(pair => pair.paths()[0]).sorted()
    @selected = waiting.first_where(path => path > @selected) else waiting.first() else return
    @search = ""
  }

  <DateWarnings/>
  if not session.changed.is_empty() {
    <p class="alert warning">{words.changed(session.changed.size)}</p>
  }
  <LeftOutFiles/>
  <div class="row toolbar">
    <input type="search" aria-label="Find a file" placeholder="Find a file" value={edit @search}/>
    <label>
      <input type="checkbox" role="switch" checked={edit @shows_identical}/>"Show identical files"
    </label>
    <span class="end muted" role="status">
      "{(session.differences.size - session.undecided.size).with_commas()} of "
      "{session.differences.size.with_noun("difference", "differences")} settled"
    </span>
    <button class="ghost" disabled={not session.can_undo} on.click={session.undo_last()}>
      <Icon name={icons.undo_2}/>"Undo"
    </button>
    <button class="ghost" disabled={not session.can_redo} on.click={session.redo_last()}>
      <Icon name={icons.redo_2}/>"Redo"
    </button>
  </div>
  if not @shown.is_empty() {
    <div class="workspace">
      // The key opens a large tree's folders once a search has narrowed it down.
      <FacingTrees
        key={starts_open(@shown.size)}
        files={@shown}
        selected={@selected}
        on.select={@selected = value}
      />
      <aside class="panel stack" aria-label="Details" tabindex="-1">
        if @selected != paths.top {
          <button class="link back" on.click={@selected = paths.top}>"Back to everything"</button>
        }
        <Details path={@selected}/>
        if not session.undecided.is_empty() {
          <button class="small" on.click={select_undecided()}>"Go to an undecided file"</button>
        }
        if not session.rejected.is_empty() {
          <button class="small" on.click={session.restore_guesses()}>
            "Restore {session.rejected.size.with_noun("rejected guess", "rejected guesses")}"
          </button>
        }
      </aside>
    </div>
  } else if @search.is_blank() {
    <div class="row">
      for side in Side.all.filter(it => sources.roots.at(it) != "") {
        <strong>{sources.names.at(side)}</strong>
        <RootPicker side={side}/>
      }
    </div>
    <p class="empty">
      "The two folders are the same, going by their paths, sizes and dates"
      if sources.leaves_any_out { ", apart from what's left out." } else { "." }
    </p>
  } else {
    <p class="empty">"No file that's shown has “{@search}” in its path."</p>
  }
}

// A moved file is shown at both of its paths if either one matches.
fn files_to_show(all: [Pair], search: Str, shows_identical: Bool) -> List<Text> {
  var shown = Set<Text>()
  for pair in all {
    if pair.is_identical() and not shows_identical { continue }
    if search.is_blank() or pair.paths().any(path => text_search.contains(path, search.trim())) {
      for path in pair.paths() { shown.add(path) }
    }
  }

  shown.keys()
}
