// The design that's being worked on, and the landscape that has been grown from it.
import extra/undo
import ./design { Design }
import ./dials { Dial, Layer }
import ./growing { Request }
import ./landscape/landscape { Landscape, Quality, Tool }
import ./landscape/scene { Percent, Scene, Seed, SkyCut, seed_count }
import ./rules/block { Block }
import ./rules/border { Border }
import ./rules/inks { Rgb }
import ./saving/autosave
import ./saving/moves { Move }
import ./shelf { InkSet, Paper }

pub var current = Design {}

// Before `start_with`, the `current` design may not be hers, so it isn't worth growing.
var has_started = false

// A design in the history, and the move that led to it from the one before.
data Stop { design: Design, move: Move }

// This has the `current` design, except in the middle of a gesture such as turning a dial.
var settled = Stop { design: Design {}, move: :going_over }
var history = undo.History<Stop>.new()

pub live can_undo = @history.can_undo()
pub live can_redo = @history.can_redo()

pub live ink_order = @current.ink_order()
pub live colors = @current.colors()

live quality: Quality = if @current.scene == @settled.design.scene { :finished } else { :draft }
live wanted = growing.request_for(@current, @quality)

pub var grown: Landscape? = none
var grown_for: Request? = none

// Whether `grown` is the current design at full size, and so is fit to carve from.
pub live is_ready = @grown_for == @wanted and @wanted.quality == :finished

// Each landscape is finished before the next is begun, so the picture keeps moving during a drag.
task grow {
  run while @has_started

  loop {
    await until @grown_for != @wanted
    request = @wanted
    @grown = await growing.grow(request)
    @grown_for = request
  }
}

// Shows the last of these designs, if there are any. Undo goes back through the others.
pub fn start_with(designs: [Design]) {
  stops = designs.map(design => Stop { design, move: :going_over })
  for later in 1..stops.size {
    if stops[later - 1] != stops[later] { @history.record(stops[later - 1]) }
  }

  if stops.last() is some(last) { @settled = last }
  @current = @settled.design
  @has_started = true
}

// Ends a gesture, which becomes one step for Undo.
pub fn settle() { add_step(:editing) }

fn add_step(move: Move) {
  if @current == @settled.design { return }
  @history.record(@settled)
  autosave.follow(move, @settled.design, @current)
  @settled = Stop { design: @current, move }
}

fn change(make_change: fn(edit Design)) {
  settle()
  var changed = @current
  make_change(edit changed)
  @current = changed
  settle()
}

pub fn step_back() {
  settle()
  move = @settled.move.undone()
  if @history.undo(edit @settled) { show_settled(move) }
}

pub fn step_forward() {
  settle()
  if @history.redo(edit @settled) { show_settled(@settled.move) }
}

fn show_settled(move: Move) {
  autosave.follow(move, @current, @settled.design)
  @current = @settled.design
}

// Turning and mixing are parts of a gesture, so the caller has to `settle` afterward.
pub fn turn(dial: Dial, to: Percent) { dials.setting(edit @current.scene, dial) = to }

pub fn mix(pot: Int, ink: Rgb) { @current.pots[pot] = ink }

pub fn switch_to(chosen: Design, move: Move) {
  settle()
  @current = chosen
  add_step(move)
}

pub fn choose_inks(set: InkSet) { change(it => it.pots = set.pots()) }

pub fn choose_paper(paper: Paper) { change(it => it.paper = paper) }

pub fn cut_sky(cut: SkyCut) { change(it => it.scene.sky.cut = cut) }

pub fn choose_block(block: Block) { change(it => it.block = block) }

pub fn choose_border(border: Border) { change(it => it.border = border) }

pub fn choose_tool(tool: Tool) { change(it => it.tool = tool) }

pub fn regrow(layer: Layer) { change(it => dials.regrow(edit it.scene, layer, new_seed())) }

pub fn regrow_all() { change(it => dials.regrow_all(edit it.scene, new_seed())) }

pub fn surprise() { change(it => it.scene = dials.surprise(new_seed())) }

fn new_seed() -> Seed { Random.below(seed_count) }
