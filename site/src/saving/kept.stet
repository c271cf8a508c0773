// The list of kept prints, which outlasts a visit and which all tabs share.
import json
import page
import storage
import widgets/toasts
import ../design { Design }
import ./kept_order { KeptPrint, Stamp, latest_first, next_stamp }
import ./links

// Each design is stored under its own code. So it can't be there twice, and no tab ever writes the
// whole list, which could drop what another tab had just added.
const key_prefix = "kept/"

// This area outlasts a crash. Unlike `storage.records`, it says at once whether a write worked.
const area = page.StorageArea.unsent

pub var prints = stored()

live other_tabs = storage.watch(key_prefix, on.outside_change: read_again())

pub fn read_again() { @prints = stored() }

fn stored() -> List<KeptPrint> {
  latest_first(Storage.keys(area).filter_map(key => stored_at(key)))
}

fn stored_at(key: Str) -> KeptPrint? {
  KeptPrint {
    design: try design.from_code(try key.strip_prefix(key_prefix)),
    stamp: try json.try_decode<Stamp>(try Storage.get(area, key)),
  }
}

fn key_of(chosen: Design) -> Text { key_prefix + chosen.code() }

pub fn has(chosen: Design) -> Bool { stored_at(key_of(chosen)) is not none }

// Returns false, having warned her, if the design couldn't be stored.
pub fn keep(chosen: Design, subject: Str = "This design") -> ignorable Bool {
  is_stored = store(chosen)
  if not is_stored { warn_not_kept(chosen, subject) }
  read_again()
  is_stored
}

fn store(chosen: Design) -> Bool {
  // Keeping one print never removes or alters another.
  claim before Storage.set(_, key, value) { key == key_of(chosen) and value is not none }

  Storage.set(area, key_of(chosen), json.encode(next_stamp(stored(), Clock.now())))
}

// A design that has just been replaced may be nowhere else, so the warning offers its link.
action warn_not_kept(chosen: Design, subject: Text) {
  skip if running for chosen

  warning = "{subject} wasn't kept, because this browser can't store the list of kept prints."
  if await toasts.show_with_button(warning, "Copy its link", kind: :error, duration: 0s) {
    links.copy_link(chosen)
  }
}

pub fn remove(chosen: Design) {
  claim before Storage.set(_, key, _) { key == key_of(chosen) }

  _ = Storage.set(area, key_of(chosen), none)
  read_again()
}
