// One side's half of a row in the facing trees.
import icons { Icon }
import extra/tree_view { Row }
import ../outlook
import ../rules/paths
import ../rules/sides { Side }
import ../session
import ../words
import ./picks { Pick }

pub view Cell(side: Side, row: Row, on.toggle) {
  <div class="cell {side.name}" style.--depth={row.depth}>
    if paths.is_folder(row.id) {
      <FolderCell side={side} row={row} on.toggle={on.toggle()}/>
    } else {
      <FileCell side={side} row={row}/>
    }
  </div>
}

view FolderCell(side: Side, row: Row, on.toggle) {
  count = session.facing.files_in(side, row.id)

  if count > 0 {
    <div class="entry folder">
      <span
        class="twisty"
        class.open={row.is_open == true}
        role="presentation"
        on.click={
          event.stop_propagation()
          on.toggle()
        }
      >
        <Icon name={icons.chevron_right}/>
      </span>
      <Icon name={icons.folder}/>
      <Name row={row}/>
      <span class="tags">
        if session.ruling(:folder(row.id)).choice() is some(:merge(_)) {
          <span class="tag sided merge">"merged"</span>
        }
        if session.facing.twin(side, row.id) is not none { <span class="tag">"folder moved"</span> }
        if row.is_open == false
            and outlook.undecided_by_folder.at(side).get(row.id) is some(waiting) {
          <span class="tag">"{waiting.with_commas()} undecided"</span>
        }
      </span>
      <span class="facts">{words.files(count)}</span>
    </div>
  } else if outlook.filled_folders.has(row.id) {
    <Arriving from={side.other()} row={row}/>
  } else {
    <div class="entry absent"></div>
  }
  <Pick side={side} subject={:folder(row.id)} name={row.id} tabindex="-1"/>
}

view FileCell(side: Side, row: Row) {
  pair = session.facing.pair_in_row(side, row.id) else return
  choice = session.decision(pair)
  kept = outlook.kept_version(pair)

  if pair.file(side) is some(file) and file.path == row.id {
    is_losing = choice?.winner(pair) == side.other()
    is_only_moved = pair.kind() is :renamed | :moved
    ruling = session.chosen.ruling(pair)
    is_unclear = ruling.choice()?.cannot_tell(pair) == true
    <div
      class="entry"
      class.identical={pair.is_identical()}
      class.lost={is_losing and not is_only_moved}
    >
      <Icon name={icons.file}/>
      <Name row={row}/>
      <span class="tags">
        if is_unclear {
          <span class="tag unclear">"merge can't tell: {words.doubt(pair).brief}"</span>
        } else if not (is_losing and is_only_moved) {
          <span class="tag">{words.difference(pair, side)}</span>
        }
        if ruling is :changed and not pair.is_identical() {
          <span class="tag changed">"changed since you chose"</span>
        }
        if is_losing { <span class="tag fate">{words.loss(pair.kind())}</span> }
        if kept is some(it) {
          if it.side == side { <span class="tag sided merge">"kept"</span> }

          // The other half of the row has no room to say this.
          if it.path != row.id and session.facing.pair(side.other(), row.id) is not none {
            <span class="tag sided merge destination">"→ " <bdi>{it.path}</bdi></span>
          }
        }
      </span>
      <span class="facts">
        "{words.size(file.stamp.size)} "
        <span class="date">{words.date(file.stamp.modified)}</span>
      </span>
    </div>
  } else if kept is some(it) {
    if it.path == row.id {
      <Arriving from={it.side} row={row}/>
    } else {
      <div class="entry merge"><span class="destination">"→ " <bdi>{it.path}</bdi></span></div>
    }
  } else if choice is some(chosen) and chosen != :wins(side) {
    <Arriving from={side.other()} row={row}/>
  } else {
    <div class="entry absent"></div>
  }

  if not pair.is_identical() {
    <Pick side={side} subject={:file(pair)} name={row.id} tabindex="-1"/>
  }
}

view Arriving(from: Side, row: Row) {
  is_folder = paths.is_folder(row.id)

  <div class="entry arriving {from.name}">
    <Icon name={if is_folder { icons.folder_plus } else { icons.plus }}/>
    <i class.folder={is_folder}>{row.label}</i>
  </div>
}

view Name(row: Row) {
  <span class="name">{row.label}</span>
  if not outlook.lookalikes_of(row.id).is_empty() {
    <span
      class="flag"
      role="img"
      aria-label="Possible collision"
      data-tip="Another name differs only in capitals"
    >
      "Aa"
    </span>
  }
}
