// The large picture.
import ../landscape/landscape { Landscape }
import ../pictures
import ../rules/inks { ink_count }
import ../studio
import ./canvas { Canvas }

pub view Preview(grown: Landscape) {
  <figure class="easel">
    <div class="mount paper" style.background-color="{studio.colors[0].color()}">
      <Canvas
        image={pictures.print(grown.plan, ink_count, studio.colors)}
        label="The finished print"
      />
    </div>
  </figure>
}
