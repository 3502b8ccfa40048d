// Keeps the plan in the browser, in step with other tabs, and tells the manager when that fails.
import json
import router
import storage
import widgets/toasts
import ./rules/loose_plan
import ./rules/plan { Plan }
import ./rules/sample

const storage_key = "plan"

// What the browser's text turned out to hold. With no plan to read, a tab shows the sample.
type Condition = missing | sound | mended | unreadable

// All that a tab knows of the plan. `text` is what the browser had when the tab last read or saved
// it, and `plan` is what came of that, with any edits since that there was no room to save.
data WorkingCopy { text: Text?, condition: Condition, plan: Plan, has_unsaved_edits: Bool = false }

fn WorkingCopy.of(text: Text?) -> WorkingCopy {
  if text is some(saved) and loose_plan.read_saved(saved) is some(plan) {
    condition: Condition = if loose_plan.needs_mending(saved) { :mended } else { :sound }
    return WorkingCopy { text, condition, plan }
  }

  condition: Condition = if text is none { :missing } else { :unreadable }
  WorkingCopy { text, condition, plan: sample.shopping_center() }
}

// `on.replaced` runs when this tab gives up its plan for what another has saved.
pub helper stored_plan(on.replaced) {
  var working = WorkingCopy.of(Storage.get(:local, storage_key))

  pub live plan = @working.plan
  pub live is_unreadable = @working.condition == :unreadable
  pub live is_mended = @working.condition == :mended and not @working.has_unsaved_edits

  // Saves go through a slot, which has Stet check the saved type against saved/, and first puts
  // aside any text that its reader can't read. It's given the page's own reader so that a plan that
  // can be mended isn't put aside. Its value is never used, and nor is the default that it needs
  // for that, since a slot stops following other tabs once a save has failed. Its notice is off,
  // since that would stay even if the unsaved edits were dropped.
  live slot = storage.slot(
    storage_key,
    sample.shopping_center(),
    from_text: loose_plan.read_saved,
    shows_notice: false,
  )

  live other_tabs = storage.watch(storage_key, on.outside_change: catch_up())

  // Returns false, and drops the edit, if another tab has changed the plan that it was made to. An
  // edit that there's no room for is kept, and goes in with the next save.
  pub fn save(edited: Plan) -> ignorable Bool {
    shown = copy @working.plan  // Catching up may replace it.
    if not catch_up_before_editing(shown) { return false }

    @slot.set(edited)
    if @slot.has_failed {
      @working.plan = edited
      @working.has_unsaved_edits = true
    } else {
      @working = WorkingCopy { text: json.encode(edited), condition: :sound, plan: edited }
    }

    true
  }

  // Returns whether an edit that was meant for `seen` may go ahead. If catching up leaves some
  // other plan, it may not, and the manager is told.
  pub fn catch_up_before_editing(seen: Plan) -> Bool {
    catch_up()
    if @working.plan == seen { return true }
    toasts.show("Another tab has changed the plan. Look it over, and try again.", kind: :warning)
    false
  }

  // Takes what another tab has saved, if any has.
  fn catch_up() {
    text = Storage.get(:local, storage_key)
    if text == @working.text { return }

    // Clearing the storage is one way to make room, and leaves nobody's work to save over.
    if text is none and @working.has_unsaved_edits {
      @working = WorkingCopy { ..@working, text, condition: :missing }
      return
    }

    mine = replace(edit @working, WorkingCopy.of(text))
    on.replaced()
    if mine.has_unsaved_edits and mine.plan != @working.plan {
      // This tab may be out of sight, so the notice stays until it's dismissed.
      toasts.show(
        "Another tab has changed the plan, so this tab's unsaved edits were dropped.",
        kind: :warning,
        duration: 0s,
      )
    }
  }

  // A tab that's frozen, or in the back/forward cache, doesn't hear what another saves.
  task catch_up_when_shown {
    loop {
      await Window.wait_for(["visibilitychange", "pageshow"])
      catch_up()
    }
  }

  // This notice has to go once the edits are saved or dropped. A toast with a button goes when its
  // task stops, and a plain one can't be taken back. The button only hides it, so needs no answer.
  task warn_of_unsaved_edits {
    run while @working.has_unsaved_edits

    _ = await toasts.show_with_button(
      "Your changes couldn't be saved on this device.",
      "OK",
      kind: :error,
      duration: 0s,
    )
  }

  task guard_unsaved_edits {
    run while @working.has_unsaved_edits

    await router.ask_before_leaving("The plan couldn't be saved. Leave anyway?")
  }
}
