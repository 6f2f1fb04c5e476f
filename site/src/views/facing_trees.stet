// The facing trees. They're one tree underneath, so they open, close and scroll together.
import extra/tree_view { Row }
import extra/viewers/trees
import ../rules/facing { Ribbon }
import ../rules/paths
import ../rules/sides { Side }
import ../session
import ../sources
import ../words
import ./cells { Cell }
import ./picks { Pick }
import ./roots { RootPicker }

// A large tree starts with its folders closed, for an overview.
pub fn starts_open(file_count: Int) -> Bool { file_count <= 300 }

pub view FacingTrees(files: List<Text>, selected: Text, on.select: Text) {
  live outline = trees.from_paths(files, starts_open: starts_open(files.size))
  live tree = tree_view.tree(
    @outline,
    selected: selected,
    selects_branches: true,
    on.select: on.select(value),
  )
  live ribbons = session.facing.ribbons(@tree.shown.rows.map(it => @tree.shown.nodes[it].value.id))

  <div class="trees">
    <div class="pair heading">
      <Heading side={:left}/>
      <div></div>
      <Heading side={:right}/>
      for side in Side.all {
        <div class="top {side.name}">
          <RootPicker side={side}/>
          if session.ruling(:folder(paths.top)).choice() == :merge(side) {
            <span class="tag sided merge">"merged as on {sources.names.at(side)}"</span>
          }
        </div>
      }
    </div>
    <tree_view.Rows tree={@tree} label="Both folders" class="rows">
      view row(it) {
        <div
          class="pair"
          class.current={it.is_current}
          id={@tree.row_id(it.position)}
          role="treeitem"
          aria-level={it.depth + 1}
          aria-posinset={it.number}
          aria-setsize={it.sibling_count}
          aria-expanded={it.is_open}
          aria-selected={it.is_selected}
          data-path={it.id}
          on.click={@tree.activate(it.position)}
        >
          <Cell side={:left} row={it} on.toggle={@tree.toggle(it.position)}/>
          <Gutter ribbons={@ribbons.get(it.id) else []} selected={selected}/>
          <Cell side={:right} row={it} on.toggle={@tree.toggle(it.position)}/>
        </div>
      }
    </tree_view.Rows>
  </div>
}

view Heading(side: Side) {
  <div class="side {side.name}">
    <h2>{sources.names.at(side)}</h2>
    <small class="muted wide-only">{words.files(session.facing.files_in(side, paths.top))}</small>
    <span class="everything">
      <small class="wide-only" aria-hidden="true">"All"</small>
      <Pick side={side} subject={:folder(paths.top)} name="everything"/>
    </span>
  </div>
}

// A row is one unit high here, and its ribbons spill over the rows around it.
view Gutter(ribbons: List<Ribbon>, selected: Text) {
  <svg class="gutter" viewBox="0 -0.5 2 1" preserveAspectRatio="none" aria-hidden="true">
    for i, ribbon in ribbons key i {
      (left, right) = (ribbon.rows.left, ribbon.rows.right)
      <path
        d="M0 {left} C1 {left} 1 {right} 2 {right}"
        class.folder={paths.is_folder(ribbon.move.left)}
        class.selected={selected == ribbon.move.left or selected == ribbon.move.right}
      />
    }
  </svg>
}
