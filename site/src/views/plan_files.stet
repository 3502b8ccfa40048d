// Saving the plan to a file, and replacing it with another. Undo brings back one that's replaced.
import browser
import icons { Icon }
import json
import uploads
import widgets/dialog
import widgets/menus
import widgets/toasts
import ../document
import ../rules/loose_plan
import ../rules/plan { Plan }
import ../rules/sample

// The manager is being asked to give up `seen` for `next`.
data Question { seen: Plan, next: Plan }

var asking: Question? = none

fn offer_plan(next: Plan) {
  if next == document.plan { return toasts.show("That's the plan you already have.") }
  if document.plan == Plan() or document.plan == sample.shopping_center() {
    if document.change(plan => plan = copy next) { say_replaced() }
  } else {
    @asking = Question { seen: document.plan, next }
  }
}

fn agree() {
  question = @asking.take() else return
  if document.change_as_agreed(question.seen, plan => plan = copy question.next) { say_replaced() }
}

fn say_replaced() {
  toasts.show("The plan was replaced. Undo brings back the old one.")
}

action open_file(file: File) {
  queue if running

  text = await Files.read_text(file) else ""
  if json.try_decode<Plan>(text) is some(opened) {
    offer_plan(opened)
  } else if loose_plan.needs_mending(text) {
    toasts.show(
      "That plan has a wrong id, or a blank or repeated name, so nothing has changed.",
      kind: :error,
    )
  } else {
    toasts.show("That file isn't a plan, so nothing has changed.", kind: :error)
  }
}

fn export_plan() {
  Files.download(File([json.encode(document.plan)], "plan.json"))
}

pub view PlanFiles() {
  <menus.Menu class="ghost">
    view label() { <Icon name={icons.file_plus}/>"New" }
    <menus.MenuItem on.click={offer_plan(Plan())}>"Empty plan"</menus.MenuItem>
    <menus.MenuItem on.click={offer_plan(sample.shopping_center())}>"Sample plan"</menus.MenuItem>
  </menus.Menu>
  <uploads.FileButton
    class="ghost"
    accept=".json"
    multiple={false}
    on.files={for file in value { open_file(file) }}
  >
    <Icon name={icons.folder_open}/>"Open"
  </uploads.FileButton>
  <button class="ghost" on.click={export_plan()}>
    <Icon name={icons.download}/>"Export"
  </button>
}

pub view ReplaceQuestion() {
  if @asking is none { return }

  heading = "Replace your plan and its {document.plan.items.size.with_noun("item", "items")}?"

  <dialog.AlertDialog aria-label={heading} on.close={@asking = none}>
    <h2>{heading}</h2>
    <p class="muted">"Undo can bring it back, but not after a reload. Export it to keep a copy."</p>
    <footer>
      <button class="ghost" autofocus on.click={@asking = none}>"Cancel"</button>
      <button on.click={export_plan()}>"Export first"</button>
      <button class="danger" on.click={agree()}>"Replace"</button>
    </footer>
  </dialog.AlertDialog>
}
