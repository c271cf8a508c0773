// The large picture.
import browser
import icons { Icon }
import extra/gestures { Motion }
import extra/zoomable { Zoomable }
import extra/zoomable/zoom { Extent, Zoom }
import ../ink_notes
import ../landscape/landscape { Landscape }
import ../pictures
import ../rules/inks { ink_count }
import ../rules/plan { Plan }
import ../rules/stages { Stage }
import ../studio
import ../tour { Lens }
import ./canvas { Canvas }
import ./guide { GuideCanvas, Legend }

pub view Preview(grown: Landscape) {
  live image = match tour.lens {
    :sketch => pictures.smooth(grown, studio.colors)
    :slivers => pictures.slivers(grown)
    :print => pictures.print(grown.plan, ink_count, studio.colors)
  }

  <figure class="easel">
    <div class="stand" style.--shape={canvas.shape(grown.plan.width, grown.plan.height)}>
      <div class="mount paper" style.background-color="{studio.colors[0].color()}">
        if tour.printing is some(stage) {
          <Pull key={stage} plan={grown.plan} stage={stage}/>
        } else {
          <Canvas image={@image} label={tour.lens.description}/>
        }
      </div>
    </div>
    <figcaption>
      <Lenses/>
      <p><Caption grown={grown}/></p>
      <PlayButton/>
    </figcaption>
  </figure>
}

// One stage's ink, which is rolled across the paper over the inks before it.
view Pull(plan: Plan, stage: Stage) {
  <div class="pull">
    <Canvas image={pictures.print(plan, stage - 1, studio.colors)} label="Before stage {stage}"/>
    <div class="fresh">
      <Canvas image={pictures.print(plan, stage, studio.colors)} label="Stage {stage} going on"/>
    </div>
    <div class="roller" style.background-color="{studio.colors[stage].color()}"></div>
  </div>
}

view PlayButton() {
  live is_playing = tour.printing is not none

  <button
    class="small"
    on.click={if @is_playing { tour.stop_printing() } else { tour.print_each_stage() }}
  >
    <Icon name={if @is_playing { icons.square } else { icons.play }}/>
    if @is_playing { "Stop" } else { "Watch it print" }
  </button>
}

view Lenses() {
  <div class="segmented" role="group" aria-label="What to show">
    for lens in Lens.all {
      <button class="small" aria-pressed={tour.lens == lens} on.click={tour.look_through(lens)}>
        {lens.label}
      </button>
    }
  </div>
}

view Caption(grown: Landscape) {
  match tour.lens {
    :sketch => "A block can't print these gradients, so they become gouge marks."
    :slivers => {
      "The pink {grown.sliver_percent().to_fixed(1)}% was thinner than {studio.current.tool.label()}, and has joined its neighbors."
    }
    :print => if tour.printing is some(stage) {
      "Stage {stage}: cut, and then print {ink_notes.name(studio.colors[stage])}."
    } else {
      "The finished print, {studio.current.block.label()}"
    }
  }
}

const most_zoom = 4.0

pub view Guide(plan: Plan, stage: Stage) {
  var view_of_guide = Zoom.new()

  // The frame checks the guide's edges only in a gesture, so each change of size is an empty one.
  fn keep_in_frame(easel: HTMLElement) {
    (frame, guide) = (easel.element(".zoomable-frame"), easel.element(".zoomable-fit"))
    observer = ResizeObserver(_ => {
      (outer, inner) = (frame.get_bounding_client_rect(), guide.get_bounding_client_rect())
      (across, down) = (Extent(outer.width, inner.width), Extent(outer.height, inner.height))
      @view_of_guide.follow(Motion { x: 0.0, y: 0.0 }, across, down, most_zoom)
    })

    observer.observe(frame)
    observer.observe(guide)
  }

  <figure class="easel" on.mount={keep_in_frame(element)}>
    <div class="stand mount block" style.--shape={canvas.shape(plan.width, plan.height)}>
      <Zoomable label="Carving guide" zoom={edit @view_of_guide} most={most_zoom}>
        <GuideCanvas plan={plan} stage={stage}/>
      </Zoomable>
    </div>
    <figcaption>
      <Legend/>
      <span>"This is the block, so it's mirrored."</span>
    </figcaption>
  </figure>
}
