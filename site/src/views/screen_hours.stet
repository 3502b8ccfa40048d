// The hours for which the screen is on. Every loop starts from its top when they begin.
import icons { Icon }
import widgets/menus
import ../document
import ../rules/clock
import ../rules/item_draft { TypedHours }

pub view ScreenHours() {
  <menus.Popover popup_label="Screen hours">
    view label() {
      <Icon name={icons.clock}/>"Screen on {document.plan.open.label()}"
    }
    <HoursForm key={document.plan.open}/>
  </menus.Popover>
}

view HoursForm() {
  var typed = TypedHours.of(document.plan.open)
  live hours = clock.read_hours(@typed.from, @typed.to)

  fn save() {
    open = @hours else return
    if document.change(plan => plan.set_open(open)) { menus.close_popover() }
  }

  <form on.submit={save()}>
    <label>"Turns on at" <input value={edit @typed.from}/></label>
    <label>"Turns off at" <input value={edit @typed.to}/></label>
    if @hours is none {
      <small role="status">"Write two times in order, like 09:00 and 21:30."</small>
    }
    <button class="primary" disabled={@hours is none}>"Set hours"</button>
  </form>
}
