// One side's half of a row in the facing trees.
import icons { Icon }
import extra/tree_view { Row }
import ../outlook
import ../rules/pairs { File, Pair }
import ../rules/paths
import ../rules/settlement { Kept }
import ../rules/sides { Side }
import ../session
import ../words
import ./picks { Pick }

pub view Cell(side: Side, row: Row, on.toggle) {
  <div class="cell {side.name}" style.--depth={row.depth}>
    if paths.is_folder(row.id) {
      <FolderCell side={side} row={row} on.toggle={on.toggle()}/>
    } else {
      <FileCell side={side} row={row}/>
    }
  </div>
}

view FolderCell(side: Side, row: Row, on.toggle) {
  count = session.facing.files_in(side, row.id)

  if count > 0 {
    <div class="entry folder">
      <span
        class="twisty"
        class.open={row.is_open == true}
        role="presentation"
        on.click={
          event.stop_propagation()
          on.toggle()
        }
      >
        <Icon name={icons.chevron_right}/>
      </span>
      <Icon name={icons.folder}/>
      <Name row={row}/>
      <span class="tags">
        if session.ruling(:folder(row.id)).choice() is some(:merge(_)) {
          <span class="tag sided merge">"merged"</span>
        }
        if session.facing.twin(side, row.id) is not none { <span class="tag">"folder moved"</span> }
        if row.is_open == false
            and outlook.undecided_by_folder.at(side).get(row.id) is some(waiting) {
          <span class="tag">"{waiting.with_commas()} undecided"</span>
        }
      </span>
      <span class="facts">{words.files(count)}</span>
    </div>
  } else if outlook.filled_folders.has(row.id) {
    <Arriving from={side.other()} row={row}/>
  } else {
    <div class="entry absent"></div>
  }
  <Pick side={side} subject={:folder(row.id)} name={row.id} tabindex="-1"/>
}

view FileCell(side: Side, row: Row) {
  pair = session.facing.pair_in_row(side, row.id) else return

  if pair.file(side) is some(file) and file.path == row.id {
    <ListedFile side={side} row={row} pair={pair} file={file}/>
  } else {
    <NoFile side={side} row={row} pair={pair}/>
  }

  if not pair.is_identical() {
    <Pick side={side} subject={:file(pair)} name={row.id} tabindex="-1"/>
  }
}

view ListedFile(side: Side, row: Row, pair: Pair, file: File) {
  <div class="entry" class.identical={pair.is_identical()} class.lost={fate(pair, side) is :lost}>
    <Icon name={icons.file}/>
    <Name row={row}/>
    <span class="tags">
      <DifferenceTags side={side} pair={pair}/>
      if outlook.kept_version(pair) is some(kept) { <KeptTags side={side} row={row} kept={kept}/> }
    </span>
    <span class="facts">
      "{words.size(file.stamp.size)} "
      <span class="date">{words.date(file.stamp.modified)}</span>
    </span>
  </div>
}

// What becomes of one side's file. A loser with the winner's contents only has to move.
type Fate = spared | moved | lost

fn fate(pair: Pair, side: Side) -> Fate {
  if session.decision(pair)?.winner(pair) != side.other() { return :spared }
  if pair.kind() is :renamed | :moved { :moved } else { :lost }
}

// How the file differs, and what's to be done if it has lost.
view DifferenceTags(side: Side, pair: Pair) {
  own_fate = fate(pair, side)

  if outlook.merge_doubt(pair) is some(doubt) {
    <span class="tag unclear">"merge can't tell: {doubt.brief}"</span>
  } else if own_fate is not :moved {
    <span class="tag">{words.difference(pair, side)}</span>
  }
  if session.chosen.ruling(pair) is :changed and not pair.is_identical() {
    <span class="tag changed">"changed since you chose"</span>
  }
  if own_fate is not :spared { <span class="tag fate">{words.loss(pair.kind())}</span> }
}

// The arrow goes in the other half of the row, unless that has a file of its own.
view KeptTags(side: Side, row: Row, kept: Kept) {
  if kept.side == side { <span class="tag sided merge">"kept"</span> }
  if kept.path != row.id and session.facing.pair(side.other(), row.id) is not none {
    <span class="tag sided merge destination">"→ " <bdi>{kept.path}</bdi></span>
  }
}

// This side has no file at the row's path, so it shows whether the other's arrives or goes
// elsewhere.
view NoFile(side: Side, row: Row, pair: Pair) {
  match outlook.kept_version(pair) {
    some(kept) if kept.path == row.id => <Arriving from={kept.side} row={row}/>
    some(kept) => <div class="entry merge">
      <span class="destination">"→ " <bdi>{kept.path}</bdi></span>
    </div>
    none if session.decision(pair) is some(choice) and choice != :wins(side) => <Arriving
      from={side.other()}
      row={row}
    />
    none => <div class="entry absent"></div>
  }
}

view Arriving(from: Side, row: Row) {
  is_folder = paths.is_folder(row.id)

  <div class="entry arriving {from.name}">
    <Icon name={if is_folder { icons.folder_plus } else { icons.plus }}/>
    <i class.folder={is_folder}>{row.label}</i>
  </div>
}

view Name(row: Row) {
  <span class="name">{row.label}</span>
  if not outlook.lookalikes_of(row.id).is_empty() {
    <span
      class="flag"
      role="img"
      aria-label="Possible collision"
      data-tip="Another name differs only in capitals"
    >
      "Aa"
    </span>
  }
}
