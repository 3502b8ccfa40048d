// The dialog in which an item is added or changed. The plan isn't touched until it's saved.
import router
import widgets/dialog
import ../document
import ../rules/day { Day }
import ../rules/item { Area, Clip, Item, zones }
import ../rules/item_draft { ItemDraft, Mistake }
import ../rules/overlaps
import ../rules/plan { Advertiser, Plan }
import ./item_fields { HoursFields, MessageFields, TakeoverFields, TrimFields }
import ./poster { Poster }

var editing: ItemDraft? = none

pub fn open_new(area: Area) { @editing = ItemDraft.blank(area, document.plan) }
pub fn open(item: Item) { @editing = ItemDraft.of(item, document.plan) }

pub view ItemEditor() {
  if @editing is some(draft) { <Form first={draft}/> }
}

// What saving the draft would come to.
type Outcome = refused(Mistake) | saved(plan: Plan, id: Int)

fn try_saving(draft: ItemDraft) -> Outcome {
  var plan = copy document.plan
  id = draft.save_in(edit plan) catch mistake { return :refused(mistake) }
  :saved(plan, id)
}

view Form(first: ItemDraft) {
  var draft = first
  var has_tried = false
  live outcome = try_saving(@draft)
  live heading = if first.original is none { "New item" } else { "Edit item" }

  task guard_typing {
    run while @draft != first

    await router.ask_before_leaving("Leave without saving this item?")
  }

  fn save(outcome: Outcome) {
    @has_tried = true
    :saved(changed, _) = outcome else return
    if document.change(plan => plan = copy changed) { @editing = none }
  }

  <dialog.AlertDialog class="editor" aria-label={@heading} on.close={@editing = none}>
    <form on.submit={save(try_saving(@draft))}>
      <h2>{@heading}</h2>
      <div class="halves">
        <div class="stack">
          <Mockup draft={@draft}/>
          <MessageFields draft={edit @draft}/>
        </div>
        <div class="stack">
          <TrimFields draft={edit @draft}/>
          <HoursFields draft={edit @draft}/>
          if @draft.area == :takeover { <TakeoverFields draft={edit @draft}/> }
        </div>
      </div>
      <footer>
        <p class="outcome">
          match @outcome {
            :saved(plan, id) => <span class="forecast">{forecast(plan, id)}</span>
            :refused(mistake) if @has_tried => <span class="danger" role="alert">
              {mistake.message}
            </span>
            :refused(mistake) => <span class="muted">{mistake.message}</span>
          }
        </p>
        <button type="button" class="ghost" on.click={@editing = none}>"Cancel"</button>
        if first.original is not none {
          <button type="button" on.click={save(try_saving(ItemDraft { ..@draft, original: none }))}>
            "Save as a copy"
          </button>
        }
        <button class="primary">"Save"</button>
      </footer>
    </form>
  </dialog.AlertDialog>
}

// Plays the whole day with the change, so that its effect can be seen before it's saved.
fn forecast(plan: Plan, id: Int) -> Text {
  day = Day.of(plan)
  item = plan.items.first_where(it => it.id == id) else panic("the item was just saved")
  track = day.track(item.area)
  slot = track.items.find(item) else panic("an item is in its own area's playlist")
  complete = track.complete_plays(slot).with_noun("complete play", "complete plays")
  rivals = overlaps.of_rivals(day, plan).size.with_noun("rival overlap", "rival overlaps")
  "It would get {complete} and {track.interrupted_plays(slot).with_commas()} interrupted. "
    + "The day would have {rivals} (now {document.rival_overlaps.size.with_commas()})."
}

view Mockup(draft: ItemDraft) {
  item = Item {
    id: 0,
    area: draft.area,
    title: draft.title,
    detail: draft.detail,
    picture: draft.picture,
    clip: Clip.whole(1),
  }

  has_ticker = draft.takeover.effect_on(:ticker) == :keep_playing

  <div class="screen" class.with-ticker={has_ticker} aria-hidden="true">
    for zone in zones { <div class="area at-{zone.name}"></div> }
    <div class="area at-{draft.area.name}">
      <Poster item={item} advertiser={advertiser_for(draft.advertiser)}/>
    </div>
  </div>
}

fn advertiser_for(name: Str) -> Advertiser? {
  if document.plan.means_the_center(name) { return none }
  var plan = copy document.plan
  id = plan.find_or_add_advertiser(name)
  plan.advertisers.first_where(it => it.id == id)
}
