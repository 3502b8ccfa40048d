import ./sample

const saved = json.encode(sample.shopping_center())

fn read_edited(before: Str, after: Str) -> Plan {
  expect saved.contains(before)
  read_saved(saved.replace(before, after)) else panic("it wasn't mended")
}

test "a sound plan keeps its ids" {
  var plan = sample.shopping_center()
  plan.remove_advertiser(1)
  expect read_saved(json.encode(plan)) == plan
}

test "an unlisted rival or a huge count is dropped, and nothing else changes" {
  (before, after) = each(
    (`"rivalries":[`, `"rivalries":[[1,24],[24,2],`),
    (`"next_id":24`, `"next_id":9223372036854775807`),
  )
  mended = read_edited(before, after)
  expect mended.items == sample.shopping_center().items
  expect mended.advertisers == sample.shopping_center().advertisers
  for one in 1..=24 {
    for other in one..=24 {
      expect mended.are_rivals(one, other) == [(1, 2), (3, 4), (5, 6)].has((one, other))
    }
  }
}

test "advertisers with one name are told apart, and stay rivals" {
  mended = read_edited("Daily Grind", "bean there")
  expect mended.advertisers[..2].map(it => it.name) == ["Bean There", "bean there (2)"]
  expect mended.are_rivals(1, 2)
}

test "blanks are filled in" {
  expect read_edited("Bean There", " ").advertisers[0].name == "Unnamed"
  expect read_edited("Welcome in", "").items[0].title == "Untitled"
}

test "an item whose advertiser isn't listed stays the center's, and the others keep theirs" {
  mended = read_edited(`{"id":1,"name":"Bean There","color":"brown"},`, "")
  expect mended.items[1..3].map(it => mended.owner_name(it)) == ["The center", "Noodle Bar"]
  expect mended.are_rival_items(mended.items[2], mended.items[7])
}

test "any plan can be mended, and keeps its hours, trims and order" (loose: LoosePlan) {
  mended = mend(loose)
  expect mended.open == loose.open and mended.advertisers.size == loose.advertisers.size
  expect mended.items.map(it => (it.area, it.clip, it.hours, it.takeover))
    == loose.items.map(it => (it.area, it.clip, it.hours, it.takeover))
}

test "mending keeps rivals apart under their new ids, and drops the settings of other pairs" {
  text = saved
    .replace(`{"id":1,"name":"Bean There","color":"brown"},`, "")
    .replace(`"kept_apart":[]`, `"kept_apart":[[1,2],[4,3],[5,7]]`)
  mended = read_saved(text) else panic("it wasn't mended")
  expect mended.kept_apart == [(3, 2)]
  expect mended.advertiser_named("Slice Pizza") == 3 and mended.advertiser_named("Noodle Bar") == 2
}

test "a mended plan keeps the names that earlier versions of the page gave it" {
  (name, kept) = each(
    ("BeanThere", "BeanThere"),
    ("Thecenter", "Thecenter"),
    ("Bean  There", "Bean  There (2)"),
    ("the  center", "the  center (2)"),
  )
  text = saved.replace("Daily Grind", name).replace("Welcome in", "")
  mended = read_saved(text) else panic("it wasn't mended")
  expect mended.advertisers[..2].map(it => it.name) == ["Bean There", kept]
  expect mended.are_rivals(1, 2) and mended.items[6].advertiser == 2
}
