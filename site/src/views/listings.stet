// The screen where the two listings are pasted.
import browser
import icons { Icon }
import uploads
import extra/code_view
import ../rules/listing { Listing }
import ../rules/pairs
import ../rules/sides { Side }
import ../session
import ../sources
import ../words

const most_problems_shown = 5

pub view Listings() {
  <div class="listings">
    for side in Side.all { <Source side={side}/> }
  </div>
  <LeaveOut/>
  if sources.are_blank {
    <div><button on.click={sources.show_example()}>"Show the example"</button></div>
  }
  <Help/>
}

view Source(side: Side) {
  var notice = ""
  live found = sources.listings.at(side)
  live marks = marked_lines(sources.texts.at(side), @found.problems.map(it => it.line))

  fn set_text(text: Text) {
    // What she tried out on the example mustn't decide the fate of her own files.
    if sources.is_example { session.forget() }
    @notice = ""
    sources.set_text(side, text)
  }

  action open(chosen: List<File>) {
    restart if running

    file = chosen.first() else return
    if await Files.read_text(file) is some(text) {
      set_text(text)
    } else {
      @notice = "That file isn't UTF-8 text."
    }
  }

  <section class="source panel stack {side.name}">
    <div class="row">
      <input
        class="side-name"
        aria-label="Name of the {side.name} folder"
        maxlength="30"
        value={sources.typed_names.at(side)}
        on.input={sources.set_name(side, value)}
      />
      <uploads.FileButton class="ghost small end" multiple={false} on.files={open(value)}>
        <Icon name={icons.file_text}/>"Open a listing"
      </uploads.FileButton>
      <FolderButton side={side} on.listed={set_text(value)}/>
    </div>
    <uploads.DropZone on.files={open(value)}>
      <SavedField
        aria-label="Listing of the {side.name} folder"
        placeholder="notes/plan.txt  1204  2026-12-31 09:30"
        text={sources.texts.at(side)}
        marks={@marks}
        on.typed={set_text(value)}
      />
    </uploads.DropZone>
    if @notice != "" { <p class="danger" role="alert">{@notice}</p> }
    <Report found={@found}/>
  </section>
}

view LeaveOut() {
  live unusable = sources.excluded.unusable

  <section class="leave-out panel stack">
    <h2>"Leave out"</h2>
    <p class="muted">
      "Put the name of a file or a folder on each line, such as .git or .DS_Store, and it's left out "
      "on both sides. Capitals count, and a star stands for any characters, as in *.tmp."
    </p>
    <SavedField
      aria-label="Leave out"
      text={sources.leave_out}
      marks={marked_lines(sources.leave_out, @unusable)}
      on.typed={sources.set_leave_out(value)}
    />
    <div class="unusable" role="status">
      for line in @unusable {
        <p class="danger">
          "Line {line} is unusable, and matches nothing. A name can't have a slash in it."
        </p>
      }
    </div>
  </section>
}

// A CodeField edits a var, so this keeps one in step with the saved text.
view SavedField(text: Text, marks: List<code_view.Mark>, on.typed: Text, ...textarea) {
  var typed = text

  task follow_saved_text {
    restart on text

    @typed = text
  }

  <code_view.CodeField value={edit @typed} marks={marks} on.input={on.typed(value)} .../>
}

fn marked_lines(text: Str, numbers: [Size]) -> List<code_view.Mark> {
  lines = text.lines()
  numbers.first_items(100).map(line => code_view.Mark { line, start: 0, end: lines[line - 1].size })
}

// The browser gives the files' paths, sizes and dates. Their contents are never read.
view FolderButton(side: Side, on.listed: Text) {
  // A new key replaces the field, so that the same folder can be chosen again.
  var times_used = 0

  <label class="button ghost small">
    <Icon name={icons.folder_search}/>"List a folder"
    <input
      class="sr-only"
      type="file"
      aria-label="List a folder for the {side.name} side"
      webkitdirectory
      key={@times_used}
      on.change={
        if event.files.is_empty() { return }
        on.listed(event.files.map(file => line_for(file)).sorted().join("\n"))
        @times_used += 1
      }
    />
  </label>
}

// After "./", a name's own quotes and backslashes are read as they are.
fn line_for(file: File) -> Text {
  whole_path = file.webkit_relative_path
  path = "{whole_path.cut('/').1 else file.name}"
  modified = Moment.epoch() + Duration.from_ms(file.last_modified.floor().to_int() else 0)
  "./{path}\t{Files.size(file)}\t{modified}"
}

view Report(found: Listing) {
  <div class="report" role="status">
    if found.is_ready() {
      listed = found.files.map((path, stamp) => pairs.File { path, stamp })
      <p>
        <span class="status success">
          "{words.files(found.files.size)}, {words.total_size(listed)}"
        </span>
        if found.root != "" { <span class="muted">" in {found.root}"</span> }
      </p>
    } else if found.problems.is_empty() {
      <p class="muted">
        "Paste a line for each file, with its path, its size in bytes and its date."
      </p>
    } else {
      <div class="alert danger problems">
        <strong>"Mend {found.problems.size.with_noun("line", "lines")} to go on"</strong>
        <ul>
          for problem in found.problems.first_items(most_problems_shown) {
            <li>"Line {problem.line} {problem.fault.message}."</li>
          }
        </ul>
      </div>
    }
  </div>
}

table System | title: Str           | command: Str {
  linux      | "Linux"              | `TZ=UTC find . -type f -printf '%p\t%s\t%T+Z\n'`
  mac        | "macOS"              | `TZ=UTC find . -type f -exec stat -f '%N%t%z%t%Sm' -t '%FT%TZ' {} +`
  windows    | "Windows PowerShell" | powershell_command
}

const powershell_command = `gci -Recurse -File -Force | % { '{0}|{1}|{2:s}Z' -f `
  + `(Resolve-Path -Relative -LiteralPath $_.FullName), $_.Length, $_.LastWriteTimeUtc }`

view Help() {
  <details class="help">
    <summary>"How do I make a listing?"</summary>
    <div class="stack">
      <p>
        "“List a folder” makes one here. Your browser may call that an upload, but no file is "
        "opened or sent anywhere. For a folder on another computer, run one of these inside it, "
        "and paste what it prints. A table with commas or tabs works too."
      </p>
      for system in System.all {
        <code_view.Code
          text={system.command}
          title={system.title}
          language="sh"
          line_numbers={false}
          wrap
        />
      }
    </div>
  </details>
}
