// The size of her block, which she types or picks, and the border round it.
import widgets/toasts
import ../rules/block { Block, CommonSize, Side, longest_side, read_side, shortest_side }
import ../rules/border { read_border, widest_border }
import ../studio

pub view BlockChoice() {
  live chosen = studio.current.block
  live common = CommonSize.all.first_where(size => size.block == @chosen)

  <section class="group" aria-label="Your block">
    <header>
      <h2>"Your block"</h2>
      <select
        aria-label="Common sizes"
        value={@common?.name else ""}
        on.change={if CommonSize.from_name(value) is some(size) { studio.choose_block(size.block) }}
      >
        <option value="" disabled>"Common sizes…"</option>
        for size in CommonSize.all { <option value={size.name}>{size.label()}</option> }
      </select>
    </header>
    <div class="sides">
      <SideField
        label="Width"
        side={@chosen.width}
        on.enter={studio.choose_block(Block { ..@chosen, width: value })}
      />
      <SideField
        label="Height"
        side={@chosen.height}
        on.enter={studio.choose_block(Block { ..@chosen, height: value })}
      />
      <span>"mm"</span>
      <button class="small" on.click={studio.choose_block(@chosen.turned())}>
        "Turn the block"
      </button>
    </div>
    <BorderField/>
  </section>
}

view SideField(label: Str, side: Side, on.enter: Side) {
  // The refusal is a toast, since leaving the field for another step takes the field away.
  fn enter(typed: Str) {
    if read_side(typed.trim()) is some(entered) {
      on.enter(entered)
    } else {
      toasts.show(
        "The block's {label.lower_ascii()} has to be in whole millimeters, from {shortest_side} to {longest_side}.",
        kind: :warning,
      )
    }
  }

  <label>
    {label}
    <input
      inputmode="numeric"
      autocomplete="off"
      aria-label="{label} of the block, in millimeters"
      value="{side}"
      on.change={enter(value)}
    />
  </label>
}

view BorderField() {
  live asked = studio.current.border
  live real = studio.current.real_border()

  fn enter(typed: Str) {
    if read_border(typed.trim()) is some(entered) {
      studio.choose_border(entered)
    } else {
      toasts.show(
        "The border has to be in whole millimeters, from 0 to {widest_border}.",
        kind: :warning,
      )
    }
  }

  <div class="sides">
    <label>
      "Border"
      <input
        inputmode="numeric"
        autocomplete="off"
        aria-label="Border, in millimeters"
        value="{@asked}"
        on.change={enter(value)}
      />
    </label>
    <span>"mm"</span>
    <span class="border-note" role="status">
      if @real > @asked {
        <b>"Widened to {@real} mm for your gouge"</b>
      } else {
        <span class="muted">"Left uncut, to carry the roller"</span>
      }
    </span>
  </div>
}
