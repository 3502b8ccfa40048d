// The plan that's being edited, and the day that follows from it.
import json
import router
import storage
import extra/undo { History }
import widgets/toasts
import ./rules/day { Day }
import ./rules/loose_plan
import ./rules/overlaps
import ./rules/plan { Plan }
import ./rules/sample

const storage_key = "plan"

var history = History<Plan>.new()

// What the browser had when this tab last read or saved it.
var saved_text = Storage.get(:local, storage_key)

// The plan with this tab's edits, while there's no room to save them.
var unsaved: Plan? = none

// This only writes. Once a save has failed, a slot stops following the other tabs, and its notice
// stays even if the unsaved edits are dropped.
live writer = storage.slot(
  storage_key,
  sample.shopping_center(),
  from_text: loose_plan.read_saved,
  shows_notice: false,
)

live other_tabs = storage.watch(storage_key, on.outside_change: catch_up())

live saved = if @saved_text is some(text) { loose_plan.read_saved(text) } else { none }

pub live plan = @unsaved else @saved else sample.shopping_center()
pub live today = Day.of(@plan)
pub live rival_overlaps = overlaps.of_rivals(@today, @plan)

pub live is_unreadable = @saved is none and @saved_text is not none

pub live is_mended =
  @unsaved is none and @saved_text is some(text) and loose_plan.needs_mending(text)

pub live can_undo = @history.can_undo()
pub live can_redo = @history.can_redo()

// Takes what another tab has saved, if any has.
fn catch_up() {
  text = Storage.get(:local, storage_key)
  if text == @saved_text { return }
  @saved_text = text

  // Clearing the storage is one way to make room, and leaves nobody's work to save over.
  if text is none and @unsaved is not none { return }

  @history.clear()  // Undo mustn't erase what it has done.
  if @unsaved.take() is some(mine) and mine != @plan {
    // This tab may be out of sight, so the notice stays until it's dismissed.
    toasts.show(
      "Another tab has changed the plan, so this tab's unsaved edits were dropped.",
      kind: :warning,
      duration: 0s,
    )
  }
}

// A tab that's frozen, or in the back/forward cache, doesn't hear what another saves.
task catch_up_when_shown {
  loop {
    await Window.wait_for(["visibilitychange", "pageshow"])
    catch_up()
  }
}

task warn_of_unsaved_edits {
  run while @unsaved is not none

  _ = await toasts.show_with_button(
    "Your changes couldn't be saved on this device.",
    "OK",
    kind: :error,
    duration: 0s,
  )
}

task guard_unsaved_edits {
  run while @unsaved is not none

  await router.ask_before_leaving("The plan couldn't be saved. Leave anyway?")
}

// Whether the saved plan is still the one that the manager saw. If it isn't, he's told.
pub fn is_still(take seen: Plan) -> Bool {
  catch_up()
  if @plan == seen { return true }
  toasts.show("Another tab has changed the plan. Look it over, and try again.", kind: :warning)
  false
}

fn store(next: Plan) -> ignorable Bool {
  if not is_still(@plan) { return false }
  @writer.set(next)
  if @writer.has_failed {
    @unsaved = next
  } else {
    @unsaved = none
    @saved_text = json.encode(next)
  }

  true
}

// Every edit comes through here, and is saved as one step that can be undone. It's dropped, and
// this returns false, if it was made to a plan that another tab has changed since.
pub fn change(make_change: fn(edit Plan)) -> ignorable Bool {
  var next = copy @plan
  @history.change(edit next, make_change)
  store(next)
}

pub fn undo_change() {
  var next = copy @plan
  if @history.undo(edit next) { store(next) }
}

pub fn redo_change() {
  var next = copy @plan
  if @history.redo(edit next) { store(next) }
}
