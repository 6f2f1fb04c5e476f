// Shows the folder that a listing's full paths start from, and lets her pick one above it.
import ../rules/sides { Side }
import ../sources

pub view RootPicker(side: Side) {
  live root = copy sources.roots.at(side)

  if @root != "" {
    <select
      class="root"
      aria-label="Top folder on {sources.names.at(side)}"
      value={@root}
      on.change={sources.set_root(side, value)}
    >
      for folder in sources.listings.at(side).roots { <option value={folder}>{folder}</option> }
    </select>
  }
}
