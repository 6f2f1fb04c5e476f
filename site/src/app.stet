import icons { Icon }
import widgets/dialog
import widgets/tabs
import widgets/toasts
import widgets/tooltips
import ./progress
import ./session
import ./sources
import ./views/compare { Compare }
import ./views/final_tree { FinalTree }
import ./views/listings { Listings }
import ./views/notices { Notice, StartOver }
import ./views/step_list { Checklist }

// Once a step is ticked, no handler changes the listings, their names or roots, what's left out of
// them, or the choices.
claim before sources.save(_) { progress.is_locked returned false }
claim before session.save(_) { progress.is_locked returned false }

claim never uses Storage.set except [
  sources.save,
  session.save,
  progress.set_done,
  progress.untick_all,
]

// None of these can wait, so no step is ticked between their asking and their saving.
claim never uses sources.save except [sources.change]

claim never uses session.save except [
  session.change,
  session.undo_last,
  session.redo_last,
  session.forget,
  session.save_bases,
]

// Her ticks only go by a step's own box, or once she has confirmed it.
claim before progress.untick_all() {
  dialog.confirm returned true or progress.is_locked returned false
}

claim never uses progress.set_done except [step_list.StepRow]

table Stage  | title: Str   | hint: Str {
  listings   | "Listings"   | "Paste a listing of each folder. Nothing leaves this browser."
  compare    | "Compare"    | "Tick the side that wins. Ribbons join what probably moved."
  final_tree | "Final tree" | "This is how the folders will be once the checklist is done."
  checklist  | "Checklist"  | "No step here overwrites a file that you chose to keep."
}

fn first_stage() -> Stage {
  if not sources.are_ready { return :listings }
  if progress.has_begun { :checklist } else { :compare }
}

view Page() {
  var stage: Stage = first_stage()

  <div class="page">
    <header class="masthead">
      <h1><Icon name={icons.folder_sync}/>"Two Folder Listings Settled"</h1>
      <tabs.Tabs
        id="stages"
        class="stages"
        aria-label="Stages"
        items={Stage.all}
        selected={@stage}
        on.select={@stage = value}
      >
        view label(tab) { {tab.title} }
      </tabs.Tabs>
      <StartOver on.started_over={@stage = :listings}/>
    </header>
    <main>
      <tabs.Panel id="stages" class="stack screen">
        <div class="row guidance">
          <Notice hint={@stage.hint} on.started_over={@stage = :listings}/>
          if Stage.all.get(Int(@stage) + 1) is some(next) {
            <button
              class="primary small end"
              disabled={not sources.are_ready}
              on.click={@stage = next}
            >
              "Next: {next.title}"
            </button>
          }
        </div>
        match @stage {
          :listings => <Lockable><Listings/></Lockable>
          _ if not sources.are_ready => <p class="empty">
            "This needs two listings that can be read in full."
          </p>
          :compare => <Lockable><Compare/></Lockable>
          :final_tree => <FinalTree/>
          :checklist => <Checklist/>
        }
      </tabs.Panel>
    </main>
    <dialog.ConfirmDialog/>
    <toasts.ToastList/>
    <tooltips.Tooltips/>
  </div>
}

view Lockable(children: view()) {
  <fieldset class="stack lockable" role="presentation" disabled={progress.has_begun}>
    children()
  </fieldset>
}
