// The size of her block, which she types or picks, and the border round it.
import widgets/toasts
import ../rules/block { Block, CommonSize, Side, longest_side, read_side, shortest_side }
import ../rules/border { read_border, widest_border }
import ../studio

pub view BlockChoice() {
  live chosen = studio.current.block
  live common = CommonSize.all.first_where(size => size.block == @chosen)

  <section class="group" aria-label="Your block">
    <header>
      <h2>"Your block"</h2>
      <select
        aria-label="Common sizes"
        value={@common?.name else ""}
        on.change={if CommonSize.from_name(value) is some(size) { studio.choose_block(size.block) }}
      >
        <option value="" disabled>"Common sizes…"</option>
        for size in CommonSize.all { <option value={size.name}>{size.label()}</option> }
      </select>
    </header>
    <div class="sides">
      <SideField
        label="Width"
        side={@chosen.width}
        on.enter={studio.choose_block(Block { ..@chosen, width: value })}
      />
      <SideField
        label="Height"
        side={@chosen.height}
        on.enter={studio.choose_block(Block { ..@chosen, height: value })}
      />
      <span>"mm"</span>
      <button class="small" on.click={studio.choose_block(@chosen.turned())}>
        "Turn the block"
      </button>
    </div>
    <BorderChoice/>
  </section>
}

view SideField(label: Str, side: Side, on.enter: Side) {
  <MillimeterField
    label={label}
    full_label="{label} of the block"
    length={side}
    parse={read_side}
    subject="The block's {label.lower_ascii()}"
    range="{shortest_side} to {longest_side}"
    on.enter={on.enter(value)}
  />
}

view BorderChoice() {
  live asked = studio.current.border
  live real = studio.current.real_border()

  <div class="sides">
    <MillimeterField
      label="Border"
      full_label="Border"
      length={@asked}
      parse={read_border}
      subject="The border"
      range="0 to {widest_border}"
      on.enter={studio.choose_border(value)}
    />
    <span>"mm"</span>
    <span class="border-note" role="status">
      if @real > @asked {
        <b>"Widened to {@real} mm for your gouge"</b>
      } else {
        <span class="muted">"Left uncut, to carry the roller"</span>
      }
    </span>
  </div>
}

// If `parse` won't take what she types, she's told the `subject`'s `range`, and `length` comes
// back.
view MillimeterField<T: Copy + Owned>(
  label: Str,
  full_label: Str,
  length: Int,
  parse: fn(Str) -> T?,
  subject: Str,
  range: Str,
  on.enter: T,
) {
  // The refusal is a toast, since leaving the field for another step takes the field away.
  fn enter(typed: Str) {
    if parse(typed.trim()) is some(entered) {
      on.enter(entered)
    } else {
      toasts.show("{subject} has to be in whole millimeters, from {range}.", kind: :warning)
    }
  }

  <label>
    {label}
    <input
      inputmode="numeric"
      autocomplete="off"
      aria-label="{full_label}, in millimeters"
      value="{length}"
      on.change={enter(value)}
    />
  </label>
}
