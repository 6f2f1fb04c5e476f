import icons { Icon }
import widgets/dialog
import widgets/tabs
import widgets/toasts
import widgets/tooltips
import ./progress
import ./sources
import ./views/compare { Compare }
import ./views/final_tree { FinalTree }
import ./views/listings { Listings }
import ./views/notices { Notice, StartOver }
import ./views/step_list { Checklist }

table Stage  | title: Str {
  listings   | "Listings"
  compare    | "Compare"
  final_tree | "Final tree"
  checklist  | "Checklist"
}

fn first_stage() -> Stage {
  if not sources.are_ready { return :listings }
  if progress.has_begun { :checklist } else { :compare }
}

view Page() {
  var stage: Stage = first_stage()

  <div class="page">
    <header class="masthead">
      <h1><Icon name={icons.folder_sync}/>"Two Folder Listings Settled"</h1>
      <tabs.Tabs
        id="stages"
        class="stages"
        aria-label="Stages"
        items={Stage.all}
        selected={@stage}
        on.select={@stage = value}
      >
        view label(tab) { {tab.title} }
      </tabs.Tabs>
      <StartOver on.started_over={@stage = :listings}/>
    </header>
    <main>
      <tabs.Panel id="stages" class="stack screen">
        <Notice on.started_over={@stage = :listings}/>
        match @stage {
          :listings => <Lockable><Listings on.compare={@stage = :compare}/></Lockable>
          _ if not sources.are_ready => <p class="empty">
            "This needs two listings that can be read in full."
          </p>
          :compare => <Lockable><Compare/></Lockable>
          :final_tree => <FinalTree/>
          :checklist => <Checklist/>
        }
      </tabs.Panel>
    </main>
    <dialog.ConfirmDialog/>
    <toasts.ToastList/>
    <tooltips.Tooltips/>
  </div>
}

view Lockable(children: view()) {
  <fieldset class="stack lockable" role="presentation" disabled={progress.has_begun}>
    children()
  </fieldset>
}
