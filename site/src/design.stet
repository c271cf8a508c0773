// All that someone has chosen for a print.
import ./landscape/landscape { Tool }
import ./landscape/scene { Scene }
import ./rules/inks { Pots }
import ./shelf { InkSet, Paper }

pub data Design {
  scene: Scene = Scene {},
  tool: Tool = :fine,
  pots: Pots = InkSet.sundown.pots(),
  paper: Paper = :cream,
}
