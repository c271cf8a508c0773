// This tab's own design, which it goes back to when it's reloaded, whatever the others have saved.
import storage
import ../design { Design }

// This is written before she has changed anything, when a notice of failure would only puzzle her.
live tab_code = storage.slot<Text>("tab-design", "", area: :session, shows_notice: false)

pub fn get() -> Design? { design.from_code(@tab_code.value) }

pub fn set(chosen: Design) { @tab_code.set(chosen.code()) }
