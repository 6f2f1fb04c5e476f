// The screen with the checklist.
import browser
import icons { Icon }
import extra/code_view
import widgets/dialog
import widgets/toasts
import ../instructions
import ../progress
import ../rules/script
import ../rules/steps { Step }
import ../session
import ../sources
import ../words
import ./dates { DateWarnings }

// A printout gets only this many rows of a loop that has a row_height.
const most_steps_printed = 10_000

pub view Checklist() {
  <DateWarnings/>
  if not session.undecided.is_empty() {
    <p class="alert warning">{words.undecided(session.undecided.size)}</p>
  }
  match progress.steps {
    _ if progress.is_lost => <p class="alert danger">
      "The checklist that you began can't be made again from what this browser saved. "
      "Start over with fresh listings."
    </p>
    none => <p class="alert danger">
      "The steps for these choices failed their safety check, so none are shown. That's a bug in this page."
    </p>
    some([]) => <p class="empty">
      "There's nothing to do. Steps appear here when you choose the winner of a difference."
    </p>
    some(all) => {
      if all.size > most_steps_printed {
        <p class="alert warning">
          "This checklist is too long to print in full. Download it instead."
        </p>
      }
      <div class="sheet"><Steps all={all}/><Summary all={all}/></div>
    }
  }
}

view Steps(all: List<Step>) {
  <ol class="panel steps" aria-label="Steps">
    for index, step in all key index row_height 60 {
      <li>
        if all.get(index - 1)?.phase != step.phase { <h2>{instructions.heading(step.phase)}</h2> }
        <StepRow index={index} step={step}/>
      </li>
    }
  </ol>
}

// Only the next step can be ticked, and only the latest can be unticked.
view StepRow(index: Size, step: Step) {
  live note = instructions.note(step)

  <label
    class="step {step.side.name}"
    class.done={index < progress.done}
    class.next={index == progress.done}
  >
    <input
      type="checkbox"
      checked={index < progress.done}
      disabled={not (progress.done - 1 <= index <= progress.done)}
      on.change={progress.set_done(if checked { index + 1 } else { index })}
    />
    <span class="place">{index + 1}</span>
    <span class="wording">
      <strong>{instructions.command(step, sources.names)}</strong>
      <span class="route">{instructions.route(step)}</span>
      if @note != "" { <small>{@note}</small> }
    </span>
  </label>
}

view Summary(all: List<Step>) {
  var shows_script = false
  live moved = all.filter(it => it.verb is :move | :unpark).flat_map(it => it.load.files)
  live copied = all.filter(it => it.verb.is_copy()).flat_map(it => it.load.files)
  live deleted = all.filter(it => it.verb is :delete).flat_map(it => it.load.files)

  action copy_text() {
    skip if running

    if await Clipboard.write(progress.text) {
      toasts.show("The checklist is copied.", kind: :success)
    } else {
      toasts.show("This browser wouldn't copy it. Download it instead.", kind: :error)
    }
  }

  <aside class="panel stack">
    <h2 aria-live="polite">
      "{progress.done.with_commas()} of {all.size.with_noun("step", "steps")} done"
    </h2>
    <progress aria-label="Steps done" value={progress.done} max={all.size}></progress>
    if progress.done == all.size {
      <p class="alert success">"That's all. To check your work, start over with fresh listings."</p>
    } else {
      <p class="muted">"Do the steps in order, and make any folder that's missing as you go."</p>
      if instructions.caution(all) is some(caution) { <p class="muted">{caution}</p> }
    }
    <ul class="totals">
      <li>"{words.files(@moved.size)} moved or renamed"</li>
      <li>"{words.files(@copied.size)} copied, {words.total_size(@copied)}"</li>
      <li>"{words.files(@deleted.size)} deleted"</li>
    </ul>
    <div class="row exports">
      <button class="small" on.click={copy_text()}>
        <Icon name={icons.clipboard_copy}/>"Copy"
      </button>
      <button class="small" on.click={Files.download(File([progress.text], "checklist.txt"))}>
        <Icon name={icons.download}/>"Download"
      </button>
      <button class="small" disabled={all.size > most_steps_printed} on.click={Window.print()}>
        <Icon name={icons.printer}/>"Print"
      </button>
      <button class="small" on.click={@shows_script = true}>
        <Icon name={icons.terminal}/>"Shell script"
      </button>
    </div>
    if @shows_script { <Script all={all} on.close={@shows_script = false}/> }
  </aside>
}

view Script(all: List<Step>, on.close) {
  live text = script.write(all, sources.as_listed, sources.names, done: progress.done)

  <dialog.Dialog class="script" aria-label="Shell script" on.close={on.close()}>
    <div class="stack">
      <h2>"The checklist as a script"</h2>
      <p>
        "Run it once, as " <code>"sh settle.sh FIRST SECOND"</code> ", where FIRST is the folder "
        "on {sources.names.left} and SECOND is the one on {sources.names.right}. "
        "It skips the steps that you've ticked. What it deletes doesn't go to the trash."
      </p>
      <code_view.Code text={@text} title="settle.sh"/>
      <div class="row">
        <button class="primary" on.click={Files.download(File([@text], "settle.sh"))}>
          "Download settle.sh"
        </button>
        <button on.click={on.close()}>"Close"</button>
      </div>
    </div>
  </dialog.Dialog>
}
