// The second step, in which the inks and the paper are chosen.
import colors
import ../ink_notes
import ../rules/inks { Rgb }
import ../shelf { InkSet, Paper }
import ../studio
import ./swatch { Swatch }

pub view InksPanel() {
  <InkSets/>
  <OwnInks/>
  <PrintingOrder/>
  <Papers/>
}

view InkSets() {
  <section class="group">
    <header><h2>"Start from a set"</h2></header>
    <div class="choices sets">
      for set in InkSet.all {
        <button aria-pressed={studio.current.pots == set.pots()} on.click={studio.choose_inks(set)}>
          <span class="ribbon">
            for i, ink in set.pots() key i { <span style.background-color="{ink.color()}"></span> }
          </span>
          {shelf.label(set)}
        </button>
      }
    </div>
  </section>
}

// The pots stay where they are, so that none moves away while its picker is open.
view OwnInks() {
  <section class="group">
    <header><h2>"Mix your own"</h2><small class="muted">"in any order"</small></header>
    <div class="choices">
      for pot, ink in studio.current.pots key pot {
        <input
          type="color"
          aria-label="Pot {pot + 1}"
          value="{ink.color()}"
          on.input={if colors.parse(value) is some(mixed) { studio.mix(pot, Rgb(mixed.rgba >> 8)) }}
          on.change={studio.settle()}
          on.blur={studio.settle()}
        />
      }
    </div>
  </section>
}

view PrintingOrder() {
  <section class="group">
    <header><h2>"Printing order"</h2><small class="muted">"lightest first, always"</small></header>
    <ol class="order">
      for index, ink in studio.ink_order.inks key index {
        <li>
          <b>"{index + 1}"</b>
          <Swatch color={ink}/>
          <span>{ink_notes.name(ink)}</span>
          <small class="muted end">"lightness {ink.lightness()}"</small>
        </li>
      }
    </ol>
    <div class="warnings" role="status">
      for warning in ink_notes.warnings(studio.ink_order, studio.colors[0]) {
        <p class="alert warning">{warning}</p>
      }
    </div>
  </section>
}

view Papers() {
  <section class="group">
    <header><h2>"Paper"</h2></header>
    <div class="choices">
      for paper in Paper.all {
        <button aria-pressed={studio.current.paper == paper} on.click={studio.choose_paper(paper)}>
          <Swatch color={Rgb(paper.code)}/>
          {paper.label}
        </button>
      }
    </div>
  </section>
}
