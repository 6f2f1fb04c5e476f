import icons { Icon }
import widgets/tabs
import widgets/tooltips
import ./sources
import ./views/compare { Compare }
import ./views/final_tree { FinalTree }
import ./views/listings { Listings }

table Stage  | title: Str {
  listings   | "Listings"
  compare    | "Compare"
  final_tree | "Final tree"
}

view Page() {
  var stage: Stage = if sources.are_ready { :compare } else { :listings }

  <div class="page">
    <header class="masthead">
      <h1><Icon name={icons.folder_sync}/>"Two Folder Listings Settled"</h1>
      <tabs.Tabs
        id="stages"
        class="stages"
        aria-label="Stages"
        items={Stage.all}
        selected={@stage}
        on.select={@stage = value}
      >
        view label(tab) { {tab.title} }
      </tabs.Tabs>
    </header>
    <main>
      <tabs.Panel id="stages" class="stack screen">
        match @stage {
          :listings => <Listings/>
          _ if not sources.are_ready => <p class="empty">
            "This needs two listings that can be read in full."
          </p>
          :compare => <Compare/>
          :final_tree => <FinalTree/>
        }
      </tabs.Panel>
    </main>
    <tooltips.Tooltips/>
  </div>
}
