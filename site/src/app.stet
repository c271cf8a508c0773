// A page that plans a reduction print: five inks from one block, which is gradually cut away.
import icons { Icon }
import site
import ./studio
import ./ui/compose { ComposePanel }
import ./ui/easel { Preview }

const config = site.Config { base: "./", wasm: ["site/src/landscape/landscape"] }

view Page() {
  <div class="page">
    <Masthead/>
    <main class="bench">
      <div class="worktop">
        if studio.grown is some(grown) {
          <Preview grown={grown}/>
        } else {
          <p class="waiting" role="status">"Growing the landscape…"</p>
        }
      </div>
      <aside class="controls"><ComposePanel/></aside>
    </main>
  </div>
}

view Masthead() {
  <header class="masthead">
    <hgroup>
      <h1>"One Block, Five Inks"</h1>
      <p>"Grow a landscape, and print it from one block that you cut away between colors."</p>
    </hgroup>
    <div class="row">
      <button title="Turn every dial at random" on.click={studio.surprise()}>
        <Icon name={icons.dices}/>"Surprise me"
      </button>
      <button class="primary" title="New shapes from the same dials" on.click={studio.regrow_all()}>
        <Icon name={icons.sprout}/>"Regrow"
      </button>
    </div>
  </header>
}
