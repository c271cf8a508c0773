// The large picture.
import ../landscape/landscape { Landscape }
import ../pictures
import ../rules/inks { ink_count }
import ../rules/plan { Plan }
import ../rules/stages { Stage }
import ../studio
import ./canvas { Canvas }
import ./guide { GuideCanvas, Legend }

pub view Preview(grown: Landscape) {
  <figure class="easel">
    <div class="mount paper" style.background-color="{studio.colors[0].color()}">
      <Canvas
        image={pictures.print(grown.plan, ink_count, studio.colors)}
        label="The finished print"
      />
    </div>
    <figcaption>"The finished print is 20 × 15 cm."</figcaption>
  </figure>
}

pub view Guide(plan: Plan, stage: Stage) {
  <figure class="easel">
    <div class="mount block"><GuideCanvas plan={plan} stage={stage}/></div>
    <figcaption>
      <Legend/>
      <span class="muted">"This is the block, so it's mirrored."</span>
    </figcaption>
  </figure>
}
