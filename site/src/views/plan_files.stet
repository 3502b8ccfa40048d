// Saving the plan to a file, and replacing it with another. Undo brings back one that's replaced.
import browser
import icons { Icon }
import json
import uploads
import widgets/menus
import widgets/toasts
import ../document
import ../rules/loose_plan
import ../rules/plan { Plan }
import ../rules/sample

fn replace_plan(next: Plan) {
  if next == document.plan { return toasts.show("That's the plan you already have.") }
  if not document.change(plan => plan = copy next) { return }
  toasts.show("The plan was replaced. Undo brings back the old one.")
}

action open_file(file: File) {
  queue if running

  text = await Files.read_text(file) else ""
  if json.try_decode<Plan>(text) is some(opened) {
    replace_plan(opened)
  } else if loose_plan.needs_mending(text) {
    toasts.show(
      "That plan has a wrong id, or a blank or repeated name, so nothing has changed.",
      kind: :error,
    )
  } else {
    toasts.show("That file isn't a plan, so nothing has changed.", kind: :error)
  }
}

pub view PlanFiles() {
  <menus.Menu class="ghost">
    view label() { <Icon name={icons.file_plus}/>"New" }
    <menus.MenuItem on.click={replace_plan(Plan())}>"Empty plan"</menus.MenuItem>
    <menus.MenuItem on.click={replace_plan(sample.shopping_center())}>"Sample plan"</menus.MenuItem>
  </menus.Menu>
  <uploads.FileButton
    class="ghost"
    accept=".json"
    multiple={false}
    on.files={for file in value { open_file(file) }}
  >
    <Icon name={icons.folder_open}/>"Open"
  </uploads.FileButton>
  <button class="ghost" on.click={Files.download(File([json.encode(document.plan)], "plan.json"))}>
    <Icon name={icons.download}/>"Export"
  </button>
}
