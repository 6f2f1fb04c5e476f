// One side's half of a row in the facing trees.
import icons { Icon }
import extra/tree_view { Row }
import ../rules/choices { Choice }
import ../rules/paths
import ../rules/sides { Side }
import ../session
import ../words
import ./picks { Pick }

pub view Cell(side: Side, row: Row, on.toggle) {
  <div class="cell {side.name}" style.--depth={row.depth}>
    if paths.is_folder(row.id) {
      <FolderCell side={side} row={row} on.toggle={on.toggle()}/>
    } else {
      <FileCell side={side} row={row}/>
    }
  </div>
}

view FolderCell(side: Side, row: Row, on.toggle) {
  count = session.facing.files_in(side, row.id)

  <div class="entry folder" class.absent={count == 0}>
    if count > 0 {
      <span
        class="twisty"
        class.open={row.is_open == true}
        role="presentation"
        on.click={
          event.stop_propagation()
          on.toggle()
        }
      >
        <Icon name={icons.chevron_right}/>
      </span>
      <Icon name={icons.folder}/>
      <Name row={row}/>
      <span class="tags">
        if session.facing.twin(side, row.id) is not none { <span class="tag">"folder moved"</span> }
        if row.is_open == false
            and session.undecided_by_folder.at(side).get(row.id) is some(waiting) {
          <span class="tag">"{waiting.with_commas()} undecided"</span>
        }
      </span>
      <span class="facts">{words.files(count)}</span>
    }
  </div>
  <Pick side={side} subject={:folder(row.id)} name={row.id} tabindex="-1"/>
}

view FileCell(side: Side, row: Row) {
  pair = session.facing.pair_in_row(side, row.id) else return
  ruling = session.chosen.ruling(pair)
  choice = ruling.choice()

  if pair.file(side) is some(file) and file.path == row.id {
    is_losing = choice == Choice.wins(side.other()) and not pair.is_identical()
    is_only_moved = pair.kind() is :renamed | :moved
    <div
      class="entry"
      class.identical={pair.is_identical()}
      class.lost={is_losing and not is_only_moved}
    >
      <Icon name={icons.file}/>
      <Name row={row}/>
      <span class="tags">
        if not (is_losing and is_only_moved) {
          <span class="tag">{words.difference(pair, side)}</span>
        }
        if ruling is :changed and not pair.is_identical() {
          <span class="tag changed">"changed since you chose"</span>
        }
        if is_losing { <span class="tag fate">{words.loss(pair.kind())}</span> }
      </span>
      <span class="facts">
        "{words.size(file.stamp.size)} "
        <span class="date">{words.date(file.stamp.modified)}</span>
      </span>
    </div>
  } else if choice is some(chosen) and chosen != :wins(side) {
    <div class="entry arriving {side.other().name}">
      <Icon name={icons.plus}/><i>{row.label}</i>
    </div>
  } else {
    <div class="entry absent"></div>
  }

  if not pair.is_identical() {
    <Pick side={side} subject={:file(pair)} name={row.id} tabindex="-1"/>
  }
}

view Name(row: Row) {
  <span class="name">{row.label}</span>
  if not session.lookalikes_of(row.id).is_empty() {
    <span
      class="flag"
      role="img"
      aria-label="Possible collision"
      data-tip="Another name differs only in capitals"
    >
      "Aa"
    </span>
  }
}
