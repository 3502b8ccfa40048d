// The plan that's being edited, and the day that follows from it.
import router
import storage
import extra/undo { History }
import widgets/toasts
import ./rules/day { Day }
import ./rules/loose_plan
import ./rules/overlaps
import ./rules/plan { Plan }
import ./rules/sample

const storage_key = "plan"

var history = History<Plan>.new()
pub var is_mended = needs_mending()

fn needs_mending() -> Bool {
  loose_plan.needs_mending(Storage.get(:local, storage_key) else return false)
}

live saved = storage.slot(
  storage_key,
  sample.shopping_center(),
  from_text: loose_plan.read_saved,
  on.outside_change: hear_other_tab(),
)

fn hear_other_tab() {
  @history.clear()  // Undo mustn't erase what it has done.
  @is_mended = needs_mending()
}

pub live plan = @saved.value
pub live today = Day.of(@plan)
pub live rival_overlaps = overlaps.of_rivals(@today, @plan)

pub live is_unreadable = @saved.is_unreadable
pub live can_undo = @history.can_undo()
pub live can_redo = @history.can_redo()

// A tab that's frozen, or in the back/forward cache, doesn't hear what another saves.
task catch_up {
  loop {
    await Window.wait_for(["visibilitychange", "pageshow"])
    @saved.read_again()
  }
}

task guard_unsaved_edits {
  run while @saved.has_failed

  await router.ask_before_leaving("The plan couldn't be saved. Leave anyway?")
}

// Whether the saved plan is still the one that the manager saw. If it isn't, he's told.
pub fn is_still(take seen: Plan) -> Bool {
  @saved.read_again()
  if @plan == seen { return true }
  toasts.show("Another tab has changed the plan. Look it over, and try again.", kind: :warning)
  false
}

fn store(next: Plan) -> ignorable Bool {
  if not is_still(@plan) { return false }
  @saved.set(next)
  @is_mended = false
  true
}

// Every edit comes through here, and is saved as one step that can be undone. It's dropped, and
// this returns false, if it was made to a plan that another tab has changed since.
pub fn change(make_change: fn(edit Plan)) -> ignorable Bool {
  var next = copy @plan
  @history.change(edit next, make_change)
  store(next)
}

pub fn undo_change() {
  var next = copy @plan
  if @history.undo(edit next) { store(next) }
}

pub fn redo_change() {
  var next = copy @plan
  if @history.redo(edit next) { store(next) }
}
