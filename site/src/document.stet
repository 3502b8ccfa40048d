// The plan that's being edited, and the day that follows from it.
import storage
import extra/undo { History }
import ./rules/day { Day }
import ./rules/loose_plan
import ./rules/overlaps
import ./rules/plan { Plan }
import ./rules/sample

var history = History<Plan>.new()

// Undo mustn't erase what another tab has done.
live saved = storage.slot(
  "plan",
  sample.shopping_center(),
  from_text: loose_plan.read_saved,
  on.outside_change: @history.clear(),
)

pub live plan = @saved.value
pub live today = Day(@plan.items, @plan.open)
pub live rival_overlaps = overlaps.of_rivals(@today, @plan)

pub live is_unreadable = @saved.is_unreadable
pub live can_undo = @history.can_undo()
pub live can_redo = @history.can_redo()

// Every edit comes through here, and is saved as one step that can be undone.
pub fn change(make_change: fn(edit Plan)) {
  var next = copy @plan
  @history.change(edit next, make_change)
  @saved.set(next)
}

pub fn undo_change() {
  var next = copy @plan
  if @history.undo(edit next) { @saved.set(next) }
}

pub fn redo_change() {
  var next = copy @plan
  if @history.redo(edit next) { @saved.set(next) }
}
