// The two listings, what she leaves out of them, and what she calls the folders that they came
// from.
import format { Flat }
import json { Json }
import storage
import ./example
import ./progress
import ./rules/both_listings
import ./rules/exclusions
import ./rules/listing
import ./rules/names { as_tag }
import ./rules/sides { Side, Sided }
import ./session

// `roots` has the folders that she picked for full paths to start from.
// `predate_bases` holds until they're saved by a page that records what each choice was made on.
data Pasted {
  texts: Flat<Sided<Text>>,
  roots: Sided<Text> = Sided { left: "", right: "" },
  leave_out: Text = "",
  predate_bases: Bool = true,
}

Pasted is Json

const blank = Sided<Text> { left: "", right: "" }
const examples = Sided<Text> { left: example.laptop, right: example.shared_drive }
const usual_names = Sided<Text> { left: "Laptop", right: "Shared drive" }

live saved_texts = storage.slot("listings", Pasted { texts: Flat(examples) })
live saved_names = storage.slot("names", usual_names)

pub live texts = @saved_texts.value.texts.value
pub live typed_names = @saved_names.value
pub live names = distinct_names(@typed_names)
pub live tags = Sided.by(side => as_tag(@names.at(side)))
pub live are_blank = @texts.left.is_blank() and @texts.right.is_blank()
pub live is_example = @texts.left == examples.left and @texts.right == examples.right
pub live predate_bases = @saved_texts.value.predate_bases
pub live leave_out = @saved_texts.value.leave_out

live picked_roots = @saved_texts.value.roots
pub live listings = Sided.by(side => listing.read(@texts.at(side), picked: @picked_roots.at(side)))
pub live excluded = exclusions.read(@leave_out)
pub live left_out = both_listings.left_out_of(@listings, @excluded)
pub live leaves_any_out = not (@left_out.left.is_empty() and @left_out.right.is_empty())

pub live are_ready = @listings.left.is_ready() and @listings.right.is_ready()
pub live files = both_listings.to_compare(@listings, @left_out)
pub live roots = Sided.by(side => copy @listings.at(side).root)
pub live as_listed = Sided.by(side => copy @listings.at(side).as_listed)

pub fn set_text(side: Side, text: Text) { change(:listings(:text(side, text))) }
pub fn set_root(side: Side, root: Text) { change(:listings(:root(side, root))) }
pub fn set_name(side: Side, name: Text) { change(:name(side, name)) }
pub fn set_leave_out(text: Text) { change(:listings(:leave_out(text))) }
pub fn clear() { change(:listings(:both_texts(blank))) }
pub fn show_example() { change(:listings(:both_texts(examples))) }

type Change = name(Side, Text) | listings(Revision)
type Revision = text(Side, Text) | root(Side, Text) | leave_out(Text) | both_texts(Sided<Text>)

fn change(wanted: Change) {
  if progress.is_locked() { return }

  // This has to come first, while the listings still show what she chose between.
  if @predate_bases { session.save_bases() }
  save(wanted)
}

fn save(wanted: Change) {
  match wanted {
    :name(side, name) => @saved_names.change(it => it.at(side) = copy name)
    :listings(revision) => @saved_texts.change(it => it.revise(revision))
  }
}

fn Pasted.revise(edit self, revision: Revision) {
  match revision {
    :text(side, text) => @texts.value.at(side) = copy text
    :root(side, root) => @roots.at(side) = copy root
    :leave_out(text) => @leave_out = copy text
    :both_texts(both) => (@texts, @roots) = (Flat(both), blank)
  }

  @predate_bases = false
}

// A step such as "Delete it from Backup" must never leave a doubt about which folder is meant.
fn distinct_names(typed: Sided<Text>) -> Sided<Text> {
  given = Sided.by(side => {
    if typed.at(side).is_blank() { "{usual_names.at(side)}" } else { "{typed.at(side).trim()}" }
  })

  if given.left != given.right { given } else { Sided.by(side => "{given.left} ({side.name})") }
}
