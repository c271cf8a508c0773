// A dial to drag. A slider that's hidden behind it serves the keyboard and screen readers.
import ../dials { Dial }
import ../landscape/scene { Percent }

const drag_pixels_per_percent = 1.6

// A knob turns through three quarters of a circle.
const degrees_per_percent = 2.7

data Grip { pointer: Int, x: F64, y: F64, setting: Percent }

pub view Knob(dial: Dial, setting: Percent, reading: Int, on.turn: Percent, on.release) {
  var grip: Grip? = none

  fn grab(event: PointerEvent) {
    if event.button != 0 { return }
    @grip = Grip { pointer: event.id, x: event.client_x, y: event.client_y, setting }
  }

  // Dragging up or to the right turns it up.
  fn drag(event: PointerEvent) {
    if @grip is some(grip) and grip.pointer == event.id {
      travel = (event.client_x - grip.x) + (grip.y - event.client_y)
      on.turn(dial.nearest_stop(F64(grip.setting) + travel / drag_pixels_per_percent))
    }
  }

  fn release() {
    @grip = none
    on.release()
  }

  <label class="knob" class.held={@grip is not none} data-dial={dial.name}>
    <input
      type="range"
      class="sr-only"
      aria-label={dial.label}
      aria-valuetext="{reading}"
      min="0"
      max="100"
      step={dial.step}
      value={setting}
      on.input={on.turn(value)}
      on.change={on.release()}
    />
    <svg
      viewBox="-30 -30 60 56"
      aria-hidden="true"
      on.pointerdown={grab(event)}
      on.pointermove={drag(event)}
      on.pointerup={release()}
      on.pointercancel={release()}
      on.lostpointercapture={if event.target_is_self { release() }}
    >
      <g transform="rotate(135)">
        <circle class="track" r="26" pathLength="360" stroke-dasharray="270 360"/>
        <circle class="amount" r="26" pathLength="360" stroke-dasharray="{degrees(setting)} 361"/>
        <circle class="cap" r="20"/>
        <line class="notch" x1="14" x2="19" transform="rotate({degrees(setting)})"/>
      </g>
      <text y="4.5">"{reading}"</text>
    </svg>
    <span>{dial.label}</span>
  </label>
}

fn degrees(setting: Percent) -> F64 { F64(setting) * degrees_per_percent }
