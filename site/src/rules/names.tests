import json
import ./item_draft { ItemDraft, Mistake }
import ./plan { Plan }
import ./sample

test "each level lets through more than the one before" {
  (typed, levels) = each(
    (" joe's BAR ", [true, true, true]),
    ("Joe's  Bar", [false, true, true]),
    ("Joe's B\u{200b}ar", [false, true, true]),
    ("Joe'sBar", [false, false, true]),
    ("Joe’s Bar", [false, false, true]),
    ("Joes Bar", [false, false, false]),
  )
  name = "Joe's Bar"
  expect [match_strictly(name, typed), match_visibly(name, typed), match_loosely(name, typed)]
    == levels
}

fn add_through_form(edit plan: Plan, advertiser: Str, title: Str = "Sale") {
  _ = ItemDraft { ..ItemDraft.blank(:main, plan), title, advertiser }.save_in(edit plan)
}

// What typing or pasting can put into a name without changing how it's drawn.
table Unseen       | text: Str  | is_space: Bool {
  space            | " "        | true
  no_break_space   | "\u{a0}"   | true
  tab              | "\t"       | true
  zero_width_space | "\u{200b}" | false
  direction_mark   | "\u{200e}" | false
  soft_hyphen      | "\u{ad}"   | false
  byte_order_mark  | "\u{feff}" | false
}

fn disguised(name: Str, extras: [(u8, Unseen)]) -> Text {
  var text = ""
  for at in 0..=name.size {
    is_between_words = at == 0 or at == name.size or name[at] == ' '
    for (place, extra) in extras {
      if Int(place) % (name.size + 1) == at and (is_between_words or not extra.is_space) {
        text += extra.text
      }
    }

    text += name[at..min(at + 1, name.size)]
  }

  text
}

test "a name means whoever it looks like, wherever it's typed" (extras: List<(u8, Unseen)>) {
  var plan = sample.shopping_center()
  (name, owner) =
    each(("Bean There", some(1)), ("STRIDE", some(5)), ("the center", none), ("", none))
  advertiser = disguised(name, extras)
  add_through_form(edit plan, advertiser)
  expect plan.items[plan.items.size - 1].advertiser == owner
  expect not plan.rename_advertiser(2, advertiser)
  expect plan.advertisers == sample.shopping_center().advertisers
}

test "a title that can't be seen is no title" (extras: List<(u8, Unseen)>) {
  var plan = Plan()
  expect add_through_form(edit plan, "", title: disguised("", extras)) fails Mistake.title
}

test "an exported plan whose names look alike still opens, and its items keep their advertisers" {
  name = each("Bean  There", "The center", "\u{200b}")
  before = json.decode<Plan>(json.encode(sample.shopping_center()).replace("Daily Grind", name))
  var plan = copy before
  for item in before.items { _ = ItemDraft.of(item, before).save_in(edit plan) }
  expect plan == before
}

// How one letter of a name is typed, and what's slipped in before it.
data Keystroke { before: Unseen?, is_capital: Bool, apostrophe: Apostrophe }

table Apostrophe | text: Str {
  straight       | "'"
  closing        | "’"
  opening        | "‘"
}

// The name's own spaces are left out, and others may go anywhere.
fn retyped(name: Str, keys: [Keystroke; 12]) -> Text {
  var text = ""
  for at, char in name.replace(" ", "").chars.list() {
    letter = if char == '\'' { "{keys[at].apostrophe.text}" } else { "{char}" }
    text += keys[at].before?.text else ""
    text += if keys[at].is_capital { unicode.upper(letter) } else { unicode.lower(letter) }
  }

  text
}

// No two of these are the same name.
const near_names: List<Text> = [
  "Joe's Café", "Joes Café", "Joe's Cafe", "Joe`s Café", "Joe\"s Café", "Joe's-Café", "Joe's Café.",
  "Joe''s Café", "J0e's Café",
]

test "just case, spaces, unseen characters and curly apostrophes make no new name" (
  keys: [Keystroke; 12],
) {
  var plan = Plan()
  ids = near_names.map(name => plan.find_or_add_advertiser(name))
  other = plan.find_or_add_advertiser("Ann")
  expect plan.advertisers.size == near_names.size + 1
    and plan.means_the_center(retyped("The center", keys))
  for index, name in near_names {
    advertiser = retyped(name, keys)
    add_through_form(edit plan, advertiser)
    expect plan.items[index].advertiser == ids[index]
    expect plan.advertisers_matching(advertiser).first()?.id == ids[index]
    expect not plan.rename_advertiser(other, advertiser)
  }
}

test "where a plan has two spellings of a name, the one that's typed decides" {
  (one, other) = each(("Daily Grind", "DailyGrind"), ("Joe's Bar", "Joe’s Bar"))
  (first, second) = if each(false, true) { (one, other) } else { (other, one) }
  text = json.encode(sample.shopping_center())
    .replace("Daily Grind", second)
    .replace("Bean There", first)
  var plan = json.decode<Plan>(text)
  for (name, id) in [(first, 1), (second, 2)] {
    for advertiser in ["{name}", unicode.lower(name), name.replace(" ", "  ")] {
      add_through_form(edit plan, advertiser)
      expect plan.items.last()?.advertiser == id
      expect plan.advertisers_matching(advertiser).map(it => it.id) == [id, 3 - id]
    }
  }
}

test "an older plan's advertiser doesn't take the center's name by leaving out its space" {
  plan = json.decode<Plan>(json.encode(sample.shopping_center()).replace("Stride", "TheCenter"))
  expect plan.means_the_center("The center") and not plan.means_the_center("thecenter")
}
