// The title, and the buttons that act on the whole design.
import icons { Icon }
import ../saving/kept
import ../saving/links
import ../studio
import ./kept_prints { KeptPrints }

pub view Masthead() {
  var shows_kept = false

  fn show_kept() {
    kept.read_again()
    @shows_kept = true
  }

  <header class="masthead">
    <hgroup>
      <h1>"One Block, Five Inks"</h1>
      <p>"Grow a landscape, and print it from one block that you cut away between colors."</p>
    </hgroup>
    <div class="row">
      <button
        class="ghost icon"
        aria-label="Undo"
        data-tip="Undo"
        disabled={not studio.can_undo}
        on.click={studio.step_back()}
      >
        <Icon name={icons.undo_2}/>
      </button>
      <button
        class="ghost icon"
        aria-label="Redo"
        data-tip="Redo"
        disabled={not studio.can_redo}
        on.click={studio.step_forward()}
      >
        <Icon name={icons.redo_2}/>
      </button>
      <button
        class="ghost icon"
        aria-label="Copy a link"
        data-tip="Copy a link to this print"
        on.click={links.copy_link(studio.current)}
      >
        <Icon name={icons.link}/>
      </button>
      <button on.click={show_kept()}><Icon name={icons.images}/>"Kept prints"</button>
      <button data-tip="Turn every dial at random" on.click={studio.surprise()}>
        <Icon name={icons.dices}/>"Surprise me"
      </button>
      <button
        class="primary"
        data-tip="New shapes from the same dials"
        on.click={studio.regrow_all()}
      >
        <Icon name={icons.sprout}/>"Regrow"
      </button>
    </div>
  </header>
  if @shows_kept { <KeptPrints on.close={@shows_kept = false}/> }
}
