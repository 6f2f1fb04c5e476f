// Says how many files are left out on each side, and opens to show which.
import ../rules/sides { Side }
import ../sources
import ../words

pub view LeftOutFiles() {
  live counts = Side.all.map(side => {
    "{words.files(sources.left_out.at(side).size)} on {sources.names.at(side)}"
  })

  if not sources.leave_out.is_blank() {
    <details class="left-out">
      <summary>"Left out: {@counts.join(", and ")}"</summary>
      <div class="columns">
        for side in Side.all { <SideList side={side}/> }
      </div>
    </details>
  }
}

view SideList(side: Side) {
  live files = sources.left_out.at(side).keys().sorted()

  <section class={side.name}>
    <strong>{sources.names.at(side)}</strong>
    if @files.is_empty() { <p class="muted">"Nothing is left out."</p> }
    <ul aria-label="Left out on {sources.names.at(side)}" tabindex="0">
      for path in @files key path row_height 24 { <li>{path}</li> }
    </ul>
  </section>
}
