// The checklist, and how far she has got with it.
import json { Json }
import storage
import ./instructions
import ./rules/checklist
import ./saved_work
import ./session
import ./sources

// The steps are only safe in order, so a count says which are done. The fingerprint keeps the ticks
// from showing on any other checklist.
data Ticks { count: Size = 0, fingerprint: u32 = 0 }
Ticks is Json

live saved = storage.slot("ticks", Ticks {})

pub live steps = checklist.write(sources.files, session.settled)
pub live text = instructions.as_text(@steps else [], sources.names)
live fingerprint = saved_work.fingerprint(@steps else [], sources.names)

pub live done = if @saved.value.count > 0 and @saved.value.fingerprint == @fingerprint {
  @saved.value.count
} else {
  0
}

// Once a step is done, the listings no longer describe the disks, and a new checklist that was made
// from them could do harm. So the listings and the choices are locked.
pub live has_begun = @saved.value.count > 0

// She began a checklist that isn't this one, as when a listing was too large to save.
pub live is_lost = @has_begun and @done == 0

// The claims in app.stet can ask about a call, but not about a live value.
pub fn is_locked() -> Bool { @has_begun }

pub fn set_done(count: Size) { @saved.set(Ticks { count, fingerprint: @fingerprint }) }
pub fn untick_all() { @saved.set(Ticks {}) }
