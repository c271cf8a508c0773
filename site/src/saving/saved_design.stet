// The design that was edited last, or opened from Kept prints, in any tab. A new tab opens with it.
import json { Json }
import storage
import ../design { Design }

live saved_code = storage.slot<Text>("design", "")

// Each save, in any tab, takes the next turn.
live saved_turn = storage.slot<Int>("design-turn", 0, shows_notice: false)
var own_turn: Int? = none

// A crash can take the last saves from those two slots. It takes this copy too, but Stet puts that
// back a moment after the page reopens, and it's then the saved design until the next save.
data Backup { turn: Int = 0, code: Text = "" }
Backup is Json

live backup = storage.slot("design-backup", Backup {}, area: :unsent, shows_notice: false)
pub live is_recovered = @backup.value.turn > @saved_turn.value
live last_turn = max(@backup.value.turn, @saved_turn.value)

// Whether this tab was the last to save.
pub live was_saved_here = @own_turn == @last_turn

pub fn get() -> Design? {
  design.from_code(if @is_recovered { @backup.value.code } else { @saved_code.value })
}

pub fn set(chosen: Design) {
  (turn, code) = (@last_turn + 1, chosen.code())
  @saved_code.set(code)
  @saved_turn.set(turn)
  @backup.set(Backup { turn, code })
  @own_turn = turn
}

// A tab that has been asleep hasn't heard what the others have saved. The backup is written last
// and read first, so that a save which is under way doesn't look like a crash.
pub fn read_again() {
  @backup.read_again()
  @saved_turn.read_again()
  @saved_code.read_again()
}

pub fn wait_for_recovery() {
  while not @is_recovered {
    await until @is_recovered
    read_again()
  }
}
