// One side's half of a row in the facing trees.
import icons { Icon }
import extra/tree_view { Row }
import ../rules/paths
import ../rules/sides { Side }
import ../session
import ../words

pub view Cell(side: Side, row: Row, on.toggle) {
  <div class="cell {side.name}" style.--depth={row.depth}>
    if paths.is_folder(row.id) {
      <FolderCell side={side} row={row} on.toggle={on.toggle()}/>
    } else {
      <FileCell side={side} row={row}/>
    }
  </div>
}

view FolderCell(side: Side, row: Row, on.toggle) {
  count = session.facing.files_in(side, row.id)

  <div class="entry folder" class.absent={count == 0}>
    if count > 0 {
      <span
        class="twisty"
        class.open={row.is_open == true}
        aria-hidden="true"
        on.click={
          event.stop_propagation()
          on.toggle()
        }
      >
        <Icon name={icons.chevron_right}/>
      </span>
      <Icon name={icons.folder}/>
      <Name row={row}/>
      if session.facing.twin(side, row.id) is not none { <span class="tag">"folder moved"</span> }
      <span class="facts">{words.files(count)}</span>
    }
  </div>
}

view FileCell(side: Side, row: Row) {
  pair = session.facing.pair_in_row(side, row.id) else return

  if pair.file(side) is some(file) and file.path == row.id {
    <div class="entry" class.identical={pair.is_identical()}>
      <Icon name={icons.file}/>
      <Name row={row}/>
      if not pair.is_identical() { <span class="tag">{words.difference(pair, side)}</span> }
      <span class="facts">
        {words.size(file.stamp.size)}
        <span class="date">{words.date(file.stamp.modified)}</span>
      </span>
    </div>
  } else {
    <div class="entry absent"></div>
  }
}

view Name(row: Row) {
  <span class="name">{row.label}</span>
  if not session.lookalikes_of(row.id).is_empty() {
    <span
      class="flag"
      role="img"
      aria-label="Possible collision"
      data-tip="Another name differs only in capitals"
    >
      "Aa"
    </span>
  }
}
