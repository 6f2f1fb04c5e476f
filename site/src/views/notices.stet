// The line above each screen, and the way to begin afresh.
import widgets/dialog
import ../progress
import ../session
import ../sources

pub view Notice(hint: Str, on.started_over) {
  if progress.has_begun {
    <div class="row notice">
      <p>
        "You've begun the checklist, so the listings are out of date, and your choices are locked."
      </p>
      <button class="link" on.click={untick_all()}>"Untick every step"</button>
    </div>
  } else if sources.is_example {
    <div class="row notice">
      <p>"{hint} These folders are an example."</p>
      <button
        class="link"
        on.click={
          if progress.is_locked() { return }
          forget_everything()
          on.started_over()
        }
      >
        "Paste your own listings"
      </button>
    </div>
  } else {
    <div class="notice">{hint}</div>
  }
}

pub view StartOver(on.started_over) {
  action ask() {
    skip if running

    detail = "This clears both listings, the names to leave out, your choices and your ticks."
    if await dialog.confirm(
      "Start over?",
      detail: detail,
      accept: "Clear it all",
      is_destructive: true,
    ) {
      forget_everything()
      sources.set_leave_out("")
      await on.started_over()
    }
  }

  <button class="ghost small end" on.click={ask()}>"Start over"</button>
}

action untick_all() {
  skip if running

  detail = "If you've changed any files, start over with fresh listings instead."
  if await dialog.confirm(
    "Are both folders still as they were listed?",
    detail: detail,
    accept: "They are",
  ) {
    progress.untick_all()
  }
}

fn forget_everything() {
  progress.untick_all()
  session.forget()
  sources.clear()
}
