// Which design the page opens with, and how it takes up a later one after a crash.
//
// The page shows the saved design only from here, so another tab can't change a guide that's being
// carved from.
import widgets/toasts
import ./design { Design }
import ./saving/links
import ./saving/saved_design
import ./saving/tab_design
import ./studio

// This tab's own design goes on top of the saved one, and a link's on top of that. Undo takes each
// off again.
pub fn open_page() {
  (saved, own, linked) = (saved_design.get(), tab_design.get(), links.read_address())
  studio.start_with([saved, own, linked].filter_map(it => it))
  if linked is none {
    tab_design.set(studio.current)
    if studio.can_undo {
      toasts.show("This tab has kept its own design. Undo opens the one that was saved last.")
    }
  }

  if not saved_design.is_recovered {
    recover(studio.current, is_new_tab: own is none and linked is none)
  }
}

// After a crash, the page opens with an earlier design, and the saved one comes a moment later. A
// tab that has a design of its own is only offered it, since that may be being carved from.
action recover(opened_with: Design, is_new_tab: Bool) {
  skip if running

  await saved_design.wait_for_recovery()
  found = saved_design.get() else return
  if found == studio.current { return }
  is_unused = is_new_tab and studio.current == opened_with
  offer = "A later design has been found, from before the browser closed."
  if is_unused or await toasts.show_with_button(offer, "Open it", duration: 0s) {
    studio.switch_to(found, :going_over)
  }
}
