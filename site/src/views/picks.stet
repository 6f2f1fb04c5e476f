// The round button by which a side is made the winner.
import icons { Icon }
import ../rules/choices { Choice }
import ../rules/sides { Side }
import ../session { Subject }
import ../sources

// It's solid where the choice was made, and pale where it comes from a folder above.
pub view Pick(side: Side, subject: Subject, name: Text, ...button) {
  live ruling = session.ruling(subject)
  live keeps_both = @ruling.choice() == Choice.both
  live label = "{sources.names.at(side)} wins {name}"

  <button
    class="plain pick"
    class.own={@ruling is :own(_)}
    class.both={@keeps_both}
    aria-label={@label}
    aria-pressed={@keeps_both or @ruling.choice() == Choice.wins(side)}
    data-tip={@label}
    on.click={
      event.stop_propagation()
      session.toggle(subject, :wins(side))
    }
    ...
  >
    <Icon name={icons.check}/>
  </button>
}
