// A few words for someone who has never made a reduction print.
import icons { Icon }
import ../tour { Step }

pub view Primer() {
  <section class="primer" aria-label="How a reduction print works">
    <div>
      <h2>"Cut what should stay"</h2>
      <p>
        "Only the raised part of a block takes ink. So whatever you cut away keeps the color that "
        "it already has on the paper. The first cut saves the bare paper, for the sun and the snow."
      </p>
    </div>
    <div>
      <h2>"Print from light to dark"</h2>
      <p>
        "Print the palest ink, cut some more, and print a darker one on top. A block has no half "
        "tones, so a gradient is a run of gouge marks that swell until they meet."
      </p>
    </div>
    <div>
      <h2>"There's no way back"</h2>
      <p>
        "Each stage destroys the one before it, so print all your sheets as you go. A sliver that's "
        "thinner than your gouge would crumble, and has already joined the tone that it borders most."
      </p>
    </div>
  </section>
}

pub view NextStep(hint: Str, label: Str, step: Step) {
  <footer class="group next">
    <small class="muted">{hint}</small>
    <button class="small" on.click={tour.go_to(step)}>
      {label}<Icon name={icons.arrow_right}/>
    </button>
  </footer>
}
