// The panel beside the trees, which explains the selected row and offers every choice for it.
import ../outlook
import ../rules/choices { Choice, Ruling, plain_choices }
import ../rules/pairs { Evidence, Pair }
import ../rules/paths
import ../rules/sides { Side }
import ../session { Subject }
import ../sources
import ../words

pub view Details(path: Text) {
  <h2>
    if path == paths.top { "Everything" } else { {paths.name(path)} }
  </h2>
  for other in outlook.lookalikes_of(path) {
    <p>
      <span class="flag">"Aa"</span>
      " This may collide with {other}, which differs only in capitals."
    </p>
  }
  if paths.is_folder(path) {
    <FolderDetails folder={path}/>
  } else {
    for i, pair in session.facing.pairs_in_row(path) key i { <FileDetails pair={pair}/> }
  }
}

view FolderDetails(folder: Text) {
  live exceptions = outlook.exceptions_in(folder)
  live edited = session.edited_in(folder).size

  <div class="stack subject">
    if folder == paths.top {
      <p class="muted">
        "Pick a winner for the whole project, or merge it. "
        "Then tick any folder or file in the trees to make an exception."
      </p>
    }
    for side in Side.all {
      if session.facing.twin(side, folder) is some(twin) {
        <p class="muted">
          "This folder has probably moved. On {sources.names.at(side.other())}, it's {twin}"
        </p>
        if not session.facing.names_of(folder).has(twin) {
          <p class="muted">"One of the two names has other files too, so choose for each."</p>
        }
      }
    }
    <Options subject={:folder(folder)}/>
    if @edited > 0 {
      <button class="small" on.click={session.choose_newer(folder)}>
        "Pick the newer side for {words.files(@edited)}"
      </button>
    }
    if @exceptions > 0 {
      <button class="small" on.click={session.clear_exceptions(folder)}>
        "Clear the exceptions for {words.files(@exceptions)}"
      </button>
    }
  </div>
}

view FileDetails(pair: Pair) {
  <div class="stack subject">
    for side in Side.all {
      <div class="version {side.name}">
        <strong>{sources.names.at(side)}</strong>
        if pair.file(side) is some(file) {
          <span class="tag">{words.difference(pair, side)}</span>
          <p>{file.path}</p>
          <small class="muted">
            "{file.stamp.size.with_noun("byte", "bytes")} · {words.date(file.stamp.modified)}"
          </small>
        } else {
          <p class="muted">"Not there"</p>
        }
      </div>
    }
    if pair.evidence is some(evidence) and reason_for_guess(evidence) is some(reason) {
      <p class="muted">
        "These are probably one file, since {reason}. "
        <button class="link" on.click={session.reject(pair)}>"They're different files"</button>
      </p>
    }
    if not pair.is_identical() {
      <Outcome pair={pair}/>
      <Options subject={:file(pair)}/>
    }
  </div>
}

view Outcome(pair: Pair) {
  if outlook.kept_version(pair) is some(kept) {
    <p class="outcome">"{sources.names.at(kept.side)}'s version is kept, at {kept.path}"</p>
  } else if outlook.merge_doubt(pair) is some(doubt) {
    <p class="outcome">
      "The merge can't tell which version is newer, since {doubt.reason}. "
      "Both stay where they are."
    </p>
  }
}

table reason_for_guess(evidence: Evidence) -> Str? {
  :same_path     => none
  :size_and_date => "they have the same size and date"
  :name_and_size => "they have the same name and size"
  :moved_folder  => "they have the same place in a folder that moved"
}

view Options(subject: Subject) {
  live ruling = session.ruling(subject)

  <div class="options" role="group" aria-label="Winner">
    for i, choice in outlook.choices_for(subject) key i {
      <button
        class="plain option"
        class.left={choice == :wins(:left)}
        class.right={choice == :wins(:right)}
        class.both={choice is :both}
        class.merge={not plain_choices.has(choice)}
        class.applies={@ruling.choice() == choice}
        aria-pressed={@ruling == :own(choice)}
        on.click={session.toggle(subject, choice)}
      >
        <strong>{title(subject, choice)}</strong>
        <small>{consequence(subject, choice)}</small>
      </button>
    }
  </div>
  <small class="muted ruling">{origin(@ruling)}</small>
  if @ruling is :changed {
    <button class="small" on.click={session.choose(subject, none)}>"Clear the choice"</button>
  }
}

fn title(subject: Subject, choice: Choice) -> Text {
  match choice {
    :wins(side) => "{sources.names.at(side)} wins"
    :both => "Keep both"
    :merge(layout) => "Merge, laid out as on {sources.names.at(layout)}"
    :crossed(side) if subject is :file(pair) and pair.kind() is not :only(_) =>
      "{sources.names.at(side)}'s version, at {sources.names.at(side.other())}'s path"
    :carried(folder)
      if subject is :file(pair)
        and pair.kind() is :only(side)
        and session.facing.twin(side, folder) is some(twin) => "Keep it under {twin}"
    :crossed(_) | :carried(_) => "Keep it where it is"
  }
}

fn consequence(subject: Subject, choice: Choice) -> Text {
  match choice {
    :wins(winner) => consequence_of_win(subject, winner)
    :merge(_) => "The newer version of each file is kept. This brings back files that one side "
      + "deleted, and doesn't combine edits within a file."
    :crossed(_) | :carried(_) if wanted_path(subject, choice) is some(path) =>
      "Both sides get it as {path}"
    else => "Each side gets what it lacks."
  }
}

fn wanted_path(subject: Subject, choice: Choice) -> Text? {
  :file(pair) = subject else return none
  choice.path_for(pair, try choice.winner(pair), session.twins)
}

fn consequence_of_win(subject: Subject, winner: Side) -> Text {
  loser = sources.names.at(winner.other())
  :file(pair) = subject else return "{loser} is made to match, deletions included."
  match pair.kind() {
    :identical => "Nothing changes."
    :only(side) if side == winner => "It's copied to {loser}."
    :only(_) => "It's deleted from {loser}."
    :edited => "The version on {loser} is replaced."
    :renamed => "It's renamed on {loser}."
    :moved => "It's moved on {loser}."
    :moved_and_edited => "The version on {loser} is moved and replaced."
  }
}

fn origin(ruling: Ruling) -> Text {
  match ruling {
    :own(_) => "You chose this here. Press it again to take it back."
    :inherited(_, folder) if folder == paths.top => "This follows your choice for everything."
    :inherited(_, folder) => "This follows your choice for {folder}"
    :disputed => "Your choices for its two places disagree, so it needs one of its own."
    :changed => "This has changed since you chose. Choose again, or clear the choice."
    :undecided => "What has no choice is left as it is."
  }
}
