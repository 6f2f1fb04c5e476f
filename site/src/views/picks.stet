// The round button by which a side is made the winner.
import icons { Icon }
import ../rules/choices { Choice }
import ../rules/sides { Side }
import ../session { Subject }
import ../sources

// It's solid where the choice was made, and pale where it comes from a folder above.
pub view Pick(side: Side, subject: Subject, name: Text, ...button) {
  live ruling = session.ruling(subject)
  live keeps_both = @ruling.choice() == Choice.both
  live is_merged = is_merged_from(side, subject, @ruling.choice())
  live label = "{sources.names.at(side)} wins {name}"

  <button
    class="plain pick"
    class.own={@ruling is :own(_)}
    class.both={@keeps_both}
    class.merge={@is_merged}
    aria-label={@label}
    aria-pressed={@keeps_both or @ruling.choice() == Choice.wins(side)}
    data-tip={@label}
    on.click={
      event.stop_propagation()
      session.toggle(subject, :wins(side))
    }
    ...
  >
    <Icon name={if @is_merged { icons.merge } else { icons.check }}/>
  </button>
}

// A merge marks its layout side on a folder, and the version that it keeps on a file.
fn is_merged_from(side: Side, subject: Subject, choice: Choice?) -> Bool {
  match subject {
    :folder(_) => choice == :merge(side)
    :file(pair) => session.merged(pair)?.side == side
  }
}
