// The bar along the top of the page.
import icons { Icon }
import ../document
import ./help
import ./plan_files { PlanFiles }
import ./screen_hours { ScreenHours }

pub view Toolbar() {
  <header class="top row">
    <h1><Icon name={icons.layout_panel_left}/>"Split Screen"</h1>
    <ScreenHours/>
    <div class="row end">
      <PlanFiles/>
      <button
        class="ghost icon"
        aria-label="Undo"
        data-tip="Undo"
        disabled={not document.can_undo}
        on.click={document.undo_change()}
      >
        <Icon name={icons.undo_2}/>
      </button>
      <button
        class="ghost icon"
        aria-label="Redo"
        data-tip="Redo"
        disabled={not document.can_redo}
        on.click={document.redo_change()}
      >
        <Icon name={icons.redo_2}/>
      </button>
      <button class="ghost icon" aria-label="Help" data-tip="How it works" on.click={help.open()}>
        <Icon name={icons.info}/>
      </button>
    </div>
  </header>
  if document.is_unreadable {
    <p class="alert warning" role="alert">
      "The plan in this browser couldn't be read, so this is the sample."
    </p>
  } else if document.is_mended {
    <p class="alert warning" role="alert">
      "The plan in this browser had to be mended. Check its titles, advertisers and rivals."
    </p>
  }
}
