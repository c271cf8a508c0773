// The order of the kept prints.
import json { Json }
import ../design { Design }

// When a design was last kept. The order goes by turn, since a device's clock can be set back.
pub data Stamp { turn: Int, at: Moment }
Stamp is Json { is_saved = true }

pub data KeptPrint { design: Design, stamp: Stamp }

pub fn latest_first(prints: [KeptPrint]) -> List<KeptPrint> {
  claim is_permutation(result, prints)
  claim every later in 0..result.size {
    every earlier in 0..later { result[earlier].stamp.turn >= result[later].stamp.turn }
  }

  prints.sorted_by(print => -print.stamp.turn)
}

// The stamp for a design that's kept now, which puts it ahead of all these.
pub fn next_stamp(prints: [KeptPrint], now: Moment) -> Stamp {
  claim result.at == now and prints.all(print => print.stamp.turn < result.turn)

  Stamp { turn: (prints.map(print => print.stamp.turn).max() else 0) + 1, at: now }
}
