import json
import ./helpers { Sketch, hours, sketched }
import ./sample

const typed = ItemDraft {
  area: :main,
  title: " Sale ",
  hours: [TypedHours { from: "9", to: "11:30" }],
}

fn saved(draft: ItemDraft) -> Item {
  var plan = Plan()
  _ = draft.save_in(edit plan)
  plan.items[0]
}

test "opening an item and saving it changes nothing" {
  before = sample.shopping_center()
  var plan = copy before
  for item in before.items {
    expect ItemDraft.of(item, before).save_in(edit plan) == item.id
  }

  expect plan == before
}

test "any trim, hours and repeat come back from the form as they were" (sketch: Sketch) {
  original = Item { ..sketched([sketch])[0], id: 1, advertiser: none }
  expect saved(ItemDraft.of(original, Plan())) == original
}

test "what's typed becomes the item" {
  item = saved(ItemDraft { ..typed, cut_from_start: "2", cut_from_end: " 3", is_all_day: false })
  expect item.title == "Sale" and item.advertiser is none
  expect item.clip == Clip { length: 15, from: 2, to: 12 }
  expect item.hours == [hours("9", "11:30")]
}

test "each mistake is named" {
  backward: List<TypedHours> = [TypedHours { from: "22", to: "2" }]
  expect saved(ItemDraft { ..typed, title: " " }) fails Mistake.title
  expect saved(ItemDraft {
    ..typed,
    length: each("", "0", "-5", "1.5", "86401"),
  }) fails Mistake.length

  expect saved(ItemDraft { ..typed, cut_from_start: "10", cut_from_end: "5" }) fails Mistake.trim
  expect saved(ItemDraft { ..typed, cut_from_end: "-1" }) fails Mistake.trim
  expect saved(ItemDraft { ..typed, is_all_day: false, hours: backward }) fails Mistake.hours
  expect saved(ItemDraft { ..typed, area: :takeover, repeat: "0" }) fails Mistake.repeat
}

test "a field that's hidden can't stop a save" {
  expect saved(ItemDraft { ..typed, repeat: "x", hours: [TypedHours { from: "", to: "" }] }).hours
    == [all_day]
}

test "an item that was deleted while its form was open is added again" {
  var plan = sample.shopping_center()
  item = copy plan.items[1]
  draft = ItemDraft.of(item, plan)
  plan.remove_item(item.id)
  id = draft.save_in(edit plan)
  expect plan.items.last() == Item { ..item, id }
}

// What typing or pasting can put into a name without changing how it's drawn.
table Unseen       | text: Str  | is_space: Bool {
  space            | " "        | true
  no_break_space   | "\u{a0}"   | true
  tab              | "\t"       | true
  zero_width_space | "\u{200b}" | false
  direction_mark   | "\u{200e}" | false
  soft_hyphen      | "\u{ad}"   | false
  byte_order_mark  | "\u{feff}" | false
}

fn disguised(name: Str, extras: [(u8, Unseen)]) -> Text {
  var text = ""
  for at in 0..=name.size {
    is_between_words = at == 0 or at == name.size or name[at] == ' '
    for (place, extra) in extras {
      if Int(place) % (name.size + 1) == at and (is_between_words or not extra.is_space) {
        text += extra.text
      }
    }

    text += name[at..min(at + 1, name.size)]
  }

  text
}

test "a name means whoever it looks like, wherever it's typed" (extras: List<(u8, Unseen)>) {
  var plan = sample.shopping_center()
  (name, owner) =
    each(("Bean There", some(1)), ("STRIDE", some(5)), ("the center", none), ("", none))
  advertiser = disguised(name, extras)
  _ = ItemDraft { ..typed, advertiser }.save_in(edit plan)
  expect plan.items[plan.items.size - 1].advertiser == owner
  expect not plan.rename_advertiser(2, advertiser)
  expect plan.advertisers == sample.shopping_center().advertisers
}

test "a title that can't be seen is no title" (extras: List<(u8, Unseen)>) {
  expect saved(ItemDraft { ..typed, title: disguised("", extras) }) fails Mistake.title
}

test "an exported plan whose names look alike still opens, and its items keep their advertisers" {
  name = each("Bean  There", "The center", "\u{200b}")
  before = json.decode<Plan>(json.encode(sample.shopping_center()).replace("Daily Grind", name))
  var plan = copy before
  for item in before.items { _ = ItemDraft.of(item, before).save_in(edit plan) }
  expect plan == before
}

// How one letter of a name is typed, and what's slipped in before it.
data Keystroke { before: Unseen?, is_capital: Bool, apostrophe: Apostrophe }

table Apostrophe | text: Str {
  straight       | "'"
  closing        | "’"
  opening        | "‘"
}

// The name's own spaces are left out, and others may go anywhere.
fn retyped(name: Str, keys: [Keystroke; 12]) -> Text {
  var text = ""
  for at, char in name.replace(" ", "").chars.list() {
    letter = if char == '\'' { "{keys[at].apostrophe.text}" } else { "{char}" }
    text += keys[at].before?.text else ""
    text += if keys[at].is_capital { unicode.upper(letter) } else { unicode.lower(letter) }
  }

  text
}

// No two of these are the same name.
const near_names: List<Text> = [
  "Joe's Café", "Joes Café", "Joe's Cafe", "Joe`s Café", "Joe\"s Café", "Joe's-Café", "Joe's Café.",
  "Joe''s Café", "J0e's Café",
]

test "just case, spaces, unseen characters and curly apostrophes make no new name" (
  keys: [Keystroke; 12],
) {
  var plan = Plan()
  ids = near_names.map(name => plan.find_or_add_advertiser(name))
  other = plan.find_or_add_advertiser("Ann")
  expect plan.advertisers.size == near_names.size + 1
    and plan.means_the_center(retyped("The center", keys))
  for index, name in near_names {
    advertiser = retyped(name, keys)
    _ = ItemDraft { ..typed, advertiser }.save_in(edit plan)
    expect plan.items[index].advertiser == ids[index]
    expect plan.advertisers_matching(advertiser).first()?.id == ids[index]
    expect not plan.rename_advertiser(other, advertiser)
  }
}

test "where a plan has two spellings of a name, the one that's typed decides" {
  (one, other) = each(("Daily Grind", "DailyGrind"), ("Joe's Bar", "Joe’s Bar"))
  (first, second) = if each(false, true) { (one, other) } else { (other, one) }
  text = json.encode(sample.shopping_center())
    .replace("Daily Grind", second)
    .replace("Bean There", first)
  var plan = json.decode<Plan>(text)
  for (name, id) in [(first, 1), (second, 2)] {
    for advertiser in ["{name}", unicode.lower(name), name.replace(" ", "  ")] {
      _ = ItemDraft { ..typed, advertiser }.save_in(edit plan)
      expect plan.items.last()?.advertiser == id
      expect plan.advertisers_matching(advertiser).map(it => it.id) == [id, 3 - id]
    }
  }
}
