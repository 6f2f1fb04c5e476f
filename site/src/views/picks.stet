// The round button by which a side is made the winner.
import icons { Icon }
import ../outlook
import ../rules/choices { Choice }
import ../rules/sides { Side }
import ../session { Subject }
import ../sources

// It's solid where the choice was made, and pale where it comes from a folder above.
pub view Pick(side: Side, subject: Subject, name: Text, ...button) {
  live ruling = session.ruling(subject)
  live keeps_both = @ruling.choice() == Choice.both
  live has_merge_mark = is_marked(side, subject, @ruling.choice())
  live label = "{sources.names.at(side)} wins {name}"

  <button
    class="plain pick"
    class.own={@ruling is :own(_)}
    class.both={@keeps_both}
    class.merge={@has_merge_mark}
    aria-label={@label}
    aria-pressed={@keeps_both or @ruling.choice() == Choice.wins(side)}
    data-tip={@label}
    on.click={
      event.stop_propagation()
      session.toggle(subject, :wins(side))
    }
    ...
  >
    <Icon name={if @has_merge_mark { icons.merge } else { icons.check }}/>
  </button>
}

// On a folder, the mark is for a merge's layout side. On a file, it's for the version that's kept
// by anything but a plain choice.
fn is_marked(side: Side, subject: Subject, choice: Choice?) -> Bool {
  match subject {
    :folder(_) => choice == :merge(side)
    :file(pair) => outlook.kept_version(pair)?.side == side
  }
}
