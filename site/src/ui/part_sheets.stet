// The parts of a guide that's too large to go beside its instructions.
import ../ink_notes
import ../pictures { Image }
import ../rules/block { Block }
import ../rules/inks { ink_count }
import ../rules/parts { Edge, Layout, Mark, Part }
import ../rules/plan { Plan }
import ../rules/stages { Stage }
import ../studio
import ./canvas { Canvas }
import ./guide { Ruler, StageTitle }

pub view HowToJoin(part_count: Int) {
  <h3>"Joining the parts"</h3>
  <p>
    if part_count == 1 {
      "Each guide is in one part, on the sheet after its instructions, so there's nothing to join."
    } else {
      "Each guide is in {part_count} parts, which overlap. Trim Part 2 along the line through the two "
      "marks that it shares with Part 1. Lay it on Part 1 so that the marks meet, and tape it down."
    }
    if part_count == 4 {
      " Join Part 4 to Part 3 in the same way, and then the lower pair to the upper."
    }
  </p>
}

pub view PartMap(plan: Plan, stage: Stage, block: Block, layout: Layout) {
  <figure class="map">
    <Canvas image={pictures.guide(plan.shrunk(3), stage)} label="A map of stage {stage}'s parts"/>
    <svg viewBox="0 0 {block.width} {block.height}">
      for index, part in layout.parts key index {
        (x, y) = ((part.left + part.right) / 2, (part.top + part.bottom) / 2)
        <rect x={part.left} y={part.top} width={part.width()} height={part.height()}/>
        <circle cx={x} cy={y} r="16"/>
        <text x={x} y={y}>"{index + 1}"</text>
      }
    </svg>
    <figcaption>"Map of the parts. Not for tracing."</figcaption>
  </figure>
}

// The parts are cut from one picture, so they have just the pixels of the guide that's saved.
fn cut_up(whole: Image, layout: Layout) -> List<Image> {
  layout.parts.map(part => pictures.cropped(whole, part))
}

pub view PartSheets(plan: Plan, stage: Stage, block: Block, layout: Layout) {
  live images = cut_up(pictures.guide(plan, stage), layout)

  for index, part in layout.parts key index {
    <PartSheet
      image={@images[index]}
      stage={stage}
      part={part}
      number="{index + 1} of {layout.parts.size}"
      marks={parts.marks(block, part)}
    />
  }
}

// A part that's taller than this leaves no room above it, so its heading goes down its side.
const tallest_below_heading = 240

view PartSheet(image: Image, stage: Stage, part: Part, number: Str, marks: [Mark]) {
  <article
    class="leaf part light"
    class.tall={part.height() > tallest_below_heading}
    style.--width={part.width()}
    style.--height={part.height()}
  >
    <header>
      <h2><StageTitle stage={stage}/></h2>
      <b>"Part {number}"</b>
      <Ruler/>
    </header>
    <div class="gutter">
      <span class="top">"↑ Top"</span>
      <div class="life-size">
        <Canvas
          image={image}
          label="Part {number} of the mirrored carving guide for stage {stage}"
        />
        <svg viewBox="{part.left} {part.top} {part.width()} {part.height()}" aria-hidden="true">
          for index, mark in marks key index { <Crosshair mark={mark}/> }
        </svg>
      </div>
    </div>
  </article>
}

// How far a mark's middle is beyond its edge, in millimeters, so that it hides none of the guide.
table beyond(edge: Edge) -> (Int, Int) {
  :top    => (0, -2)
  :bottom => (0, 2)
  :left   => (-2, 0)
  :right  => (2, 0)
}

view Crosshair(mark: Mark) {
  (right, down) = beyond(mark.edge)

  <g class="mark" transform="translate({mark.x + right} {mark.y + down})">
    <circle r="1.2"/>
    <path d="M-1.8 0H1.8M0 -1.8V1.8"/>
  </g>
}
