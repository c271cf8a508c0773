// The shares of the block that a stage's instructions give.
import ./plan { Plan }
import ./stages { Stage, guide, raised_percent }

pub type CutShare = nothing | under_one_percent | about(percent: Int)

pub fn to_cut(plan: Plan, stage: Stage) -> CutShare {
  require plan.tones.size > 0

  spec whole = plan.tones.size
  spec cut = plan.tones.count(tone => tone == stage - 1)
  claim (result == :nothing) == (cut == 0)
  claim (result == :under_one_percent) == (0 < 100 * cut < whole)
  claim if result is :about(percent) {
    percent >= 1 and (percent - 1) * whole < 100 * cut < (percent + 1) * whole
  }

  // She's never told to skip a guide that has a cut on it.
  claim if result == :nothing or result == :about(0) {
    guide(plan, stage).all(surface => surface != :cut_now)
  }

  pixels = plan.tones.count(tone => tone == stage - 1)
  if pixels == 0 { return :nothing }
  if 100 * pixels < plan.tones.size { return :under_one_percent }

  // As a difference, this agrees with what this stage and the one before say is raised.
  :about(raised_percent(plan, stage - 1) - raised_percent(plan, stage))
}

pub type RollShare = nothing | under_one_percent | over_99_percent | rounded(percent: Int)

pub fn to_roll(plan: Plan, stage: Stage) -> RollShare {
  require plan.tones.size > 0

  spec whole = plan.tones.size
  spec raised = plan.tones.count(tone => tone >= stage)
  claim (result == :nothing) == (raised == 0)
  claim (result == :under_one_percent) == (0 < 200 * raised < whole)
  claim if result == :rounded(100) { raised == whole }
  claim (result == :over_99_percent) == (199 * whole <= 200 * raised < 200 * whole)
  claim if result is :rounded(percent) {
    (2 * percent - 1) * whole <= 200 * raised < (2 * percent + 1) * whole
  }

  // She's never told to roll over 0%, or to skip a guide that has something raised on it.
  claim result != :rounded(0)
  claim if result == :nothing { guide(plan, stage).all(surface => surface != :raised) }

  if plan.tones.all(tone => tone < stage) { return :nothing }
  percent = raised_percent(plan, stage)
  if percent == 0 { return :under_one_percent }
  is_whole = plan.tones.all(tone => tone >= stage)
  if percent == 100 and not is_whole { :over_99_percent } else { :rounded(percent) }
}
