import ./helpers { Sketch, hours, sketched }
import ./sample

const typed = ItemDraft {
  area: :main,
  title: " Sale ",
  hours: [TypedHours { from: "9", to: "11:30" }],
}

fn saved(draft: ItemDraft) -> Item {
  var plan = Plan()
  _ = draft.save_in(edit plan)
  plan.items[0]
}

test "opening an item and saving it changes nothing" {
  before = sample.shopping_center()
  var plan = copy before
  for item in before.items {
    expect ItemDraft.of(item, before).save_in(edit plan) == item.id
  }

  expect plan == before
}

test "any trim, hours and repeat come back from the form as they were" (sketch: Sketch) {
  original = Item { ..sketched([sketch])[0], id: 1, advertiser: none }
  expect saved(ItemDraft.of(original, Plan())) == original
}

test "what's typed becomes the item" {
  item = saved(ItemDraft { ..typed, cut_from_start: "2", cut_from_end: " 3", is_all_day: false })
  expect item.title == "Sale" and item.advertiser is none
  expect item.clip == Clip { length: 15, from: 2, to: 12 }
  expect item.hours == [hours("9", "11:30")]
}

test "each mistake is named" {
  backward: List<TypedHours> = [TypedHours { from: "22", to: "2" }]
  expect saved(ItemDraft { ..typed, title: " " }) fails Mistake.title
  expect saved(ItemDraft {
    ..typed,
    length: each("", "0", "-5", "1.5", "86401"),
  }) fails Mistake.length

  expect saved(ItemDraft { ..typed, cut_from_start: "10", cut_from_end: "5" }) fails Mistake.trim
  expect saved(ItemDraft { ..typed, cut_from_end: "-1" }) fails Mistake.trim
  expect saved(ItemDraft { ..typed, is_all_day: false, hours: backward }) fails Mistake.hours
  expect saved(ItemDraft { ..typed, area: :takeover, repeat: "0" }) fails Mistake.repeat
}

test "a field that's hidden can't stop a save" {
  expect saved(ItemDraft { ..typed, repeat: "x", hours: [TypedHours { from: "", to: "" }] }).hours
    == [all_day]
}

test "an item that was deleted while its form was open is added again" {
  var plan = sample.shopping_center()
  item = copy plan.items[1]
  draft = ItemDraft.of(item, plan)
  plan.remove_item(item.id)
  id = draft.save_in(edit plan)
  expect plan.items.last() == Item { ..item, id }
}
