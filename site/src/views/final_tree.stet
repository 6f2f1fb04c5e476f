// The screen that previews the folders as they'll be, and points out what deserves a second look.
import icons { Icon }
import extra/tree_view
import extra/viewers/trees
import ../progress
import ../rules/exclusions
import ../rules/lookalikes
import ../rules/paths
import ../rules/preview { Entry, Loss }
import ../session
import ../sources
import ../words
import ./facing_trees { starts_open }
import ./left_out { LeftOutFiles }

pub view FinalTree() {
  live entries = preview.final_tree(session.settled)
  live shared = @entries.filter_map((_, entry) => entry.source())

  // A file that had to give up its name counts under the one that it wanted.
  live wanted = @entries.map((path, entry) => if entry is :kept(kept) { kept.wanted } else { path })
  live collisions = lookalikes.groups_touching(@wanted, exclusions.paths_in(sources.left_out))

  <LeftOutFiles/>
  <div class="halves">
    <section class="panel stack">
      <h2>"Both folders will have {words.files(@shared.size)}, {words.total_size(@shared)}"</h2>
      if not session.undecided.is_empty() {
        <p class="alert warning">{words.undecided(session.undecided.size)}</p>
      }
      <Outline entries={@entries} flagged={Set.of(@collisions.values().flatten())}/>
    </section>
    <div class="stack">
      <Losses/>
      <NewNames/>
      if not @collisions.is_empty() or session.settled.casing is :respected {
        <Collisions groups={@collisions.values()}/>
      }
    </div>
  </div>
}

view Outline(entries: Map<Text, Entry>, flagged: Set<Text>) {
  live outline = trees.from_paths(entries.keys(), starts_open: starts_open(entries.size))
  live tree = tree_view.tree(@outline)

  <tree_view.Rows tree={@tree} label="The final tree" class="final">
    view row(it) {
      <tree_view.TreeRow tree={@tree} row={it}>
        <span class="entry">
          <Icon name={if paths.is_folder(it.id) { icons.folder } else { icons.file }}/>
          <span class="name" class.folder={paths.is_folder(it.id)}>{it.label}</span>
          if flagged.has(it.id) {
            <span class="flag" role="img" aria-label="Possible collision">"Aa"</span>
          }
          if entries.get(it.id) is some(entry) { <Origin entry={entry}/> }
        </span>
      </tree_view.TreeRow>
    }
  </tree_view.Rows>
}

view Origin(entry: Entry) {
  match entry {
    :identical(_) => {}
    :undecided => <span class="tag">"undecided"</span>
    :kept(kept) => <span class="tag sided {kept.side.name}">
      if kept.needs_copy() { "from " } else { "as on " }
      {sources.names.at(kept.side)}
    </span>
  }
}

fn explanation(loss: Loss) -> Text {
  (loser, winner) = (sources.names.at(loss.side), sources.names.at(loss.side.other()))
  match loss.cause {
    :replaced_by_older => "{loser}'s version is replaced by {winner}'s older one"
    :deleted => "deleted from {loser}"
    :replaced => "{loser}'s version is replaced by {winner}'s"
  }
}

view Losses() {
  live losses = preview.losses(session.settled)

  <section class="panel stack losses">
    <h2>"What you give up " <span class="badge">{@losses.size.with_commas()}</span></h2>
    if @losses.is_empty() { <p class="muted">"Nothing is deleted or replaced."</p> }
    <ul class="notes">
      for i, loss in @losses key i row_height 32 {
        <li>
          <span>{loss.file.path}</span>
          <small class.danger={loss.cause is :replaced_by_older}>{explanation(loss)}</small>
        </li>
      }
    </ul>
  </section>
}

view NewNames() {
  live displaced = session.settled.kept.filter(kept => kept.is_displaced())

  if not @displaced.is_empty() {
    <section class="panel stack new-names">
      <h2>"New names " <span class="badge">{@displaced.size.with_commas()}</span></h2>
      <p class="muted">
        "Each of these would have clashed with a file that's kept, undecided or left out."
      </p>
      <ul class="notes">
        for kept in @displaced key kept.path row_height 32 {
          <li><span>{kept.path}</span><small>"was {kept.file.path}"</small></li>
        }
      </ul>
    </section>
  }
}

view Collisions(groups: List<List<Text>>) {
  <section class="panel stack collisions">
    <h2>"Possible collisions " <span class="flag">"Aa"</span></h2>
    <p class="muted">
      "Most Windows and Mac disks take these to be one name. "
      "There, such folders merge, and such files can't both keep their names."
    </p>
    <ul class="notes">
      for i, group in groups key i row_height 32 { <li>{group.join(" and ")}</li> }
    </ul>
    <label>
      <input
        type="checkbox"
        role="switch"
        disabled={progress.has_begun}
        checked={session.settled.casing is :respected}
        on.change={session.set_casing(if checked { :respected } else { :ignored })}
      />
      "Both of my disks tell capitals apart"
    </label>
  </section>
}
