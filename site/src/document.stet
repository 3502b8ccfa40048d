// The plan that's being edited, its Undo, and the day that follows from it.
import extra/undo { History }
import ./rules/day { Day }
import ./rules/overlaps
import ./rules/plan { Plan }
import ./saving

var history = History<Plan>.new()

// Undo mustn't erase what another tab has done.
live stored = saving.stored_plan(on.replaced: @history.clear())

pub live plan = @stored.plan
pub live today = Day.of(@plan)
pub live rival_overlaps = overlaps.of_rivals(@today, @plan)

pub live is_unreadable = @stored.is_unreadable
pub live is_mended = @stored.is_mended

pub live can_undo = @history.can_undo()
pub live can_redo = @history.can_redo()

// Every edit comes through here, and is saved as one step that can be undone. It's dropped, and
// this returns false, if it was made to a plan that another tab has changed since.
pub fn change(make_change: fn(edit Plan)) -> ignorable Bool {
  var next = copy @plan
  @history.change(edit next, make_change)
  @stored.save(next)
}

// This is for an edit that the manager was asked about. Another tab may have changed the plan while
// the question was open, and he has agreed only for the plan that he had `seen`.
pub fn change_as_agreed(seen: Plan, make_change: fn(edit Plan)) -> ignorable Bool {
  @stored.catch_up_before_editing(seen) and change(make_change)
}

pub fn undo_change() {
  var next = copy @plan
  if @history.undo(edit next) { @stored.save(next) }
}

pub fn redo_change() {
  var next = copy @plan
  if @history.redo(edit next) { @stored.save(next) }
}
