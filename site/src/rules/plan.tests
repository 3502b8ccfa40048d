import ./day { playlist }
import ./helpers { spot }

// Ann and Bob are 1 and 2, and are rivals. The items A, B and C are 3, 4 and 5.
fn abc_plan() -> Plan {
  var plan = Plan()
  (ann, bob) = (plan.find_or_add_advertiser("Ann"), plan.find_or_add_advertiser("Bob"))
  plan.set_rivals(ann, [bob])
  plan.add_item(spot("A", 10, owner: ann))
  plan.add_item(spot("B", 10, area: :ticker, owner: bob))
  plan.add_item(spot("C", 10))
  plan
}

fn titles(plan: Plan, area: Area) -> List<Text> { playlist(plan.items, area).map(it => it.title) }

test "an item moves within its playlist, or to another" {
  var plan = abc_plan()
  plan.move_item(5, :main, 3)
  expect titles(plan, :main) == ["C", "A"]
  plan.move_item(5, :ticker, none)
  expect titles(plan, :main) == ["A"] and titles(plan, :ticker) == ["B", "C"]
}

test "either side can withdraw a rivalry" {
  var plan = abc_plan()
  expect plan.are_rivals(2, 1)
  plan.set_rivals(2, [])
  expect not plan.are_rivals(1, 2)
}

test "one name is one advertiser, however it's typed" {
  var plan = abc_plan()
  expect plan.find_or_add_advertiser(" ANN ") == 1
  expect not plan.rename_advertiser(2, "ann") and not plan.rename_advertiser(2, " ")
  expect plan.rename_advertiser(2, "BOB")
  expect plan.items.map(it => plan.owner_name(it)) == ["Ann", "BOB", "The center"]
}

test "an advertiser is removed with its items and rivalries" {
  var plan = abc_plan()
  plan.remove_advertiser(1)
  expect plan.items.map(it => it.title) == ["B", "C"] and plan.rivalries.is_empty()
}

test "a plan reads back from JSON, unless it's been damaged" {
  text = json.encode(abc_plan())
  expect json.try_decode<Plan>(text) == abc_plan()
  expect json.try_decode<Plan>(text.replace(`"id":4`, `"id":3`)) is none
  expect json.try_decode<Plan>(text.replace(`"next_id":6`, `"next_id":5`)) is none
  expect json.try_decode<Plan>(text.replace(`"to":10}`, `"to":11}`)) is none
}

test "a plan is refused if it holds what the forms rule out" {
  (before, after) = each(
    (`[[1,2]]`, `[[1,6]]`),
    (`[[1,2]]`, `[[3,2]]`),
    (`"kept_apart":[]`, `"kept_apart":[[1,6]]`),
    (`"kept_apart":[]`, `"kept_apart":[[1,1]]`),
    (`[[1,2]],"kept_apart":[]`, `[],"kept_apart":[[1,2]]`),
    (`"advertiser":2`, `"advertiser":6`),
    (`"Bob"`, `" aNN"`),
    (`"Bob"`, `"\u00a0"`),
    (`"Bob"`, `"\ufeff"`),
    (`"title":"C"`, `"title":" "`),
    (`"next_id":6`, `"next_id":9007199254740992`),
  )
  expect json.try_decode<Plan>(json.encode(abc_plan()).replace(before, after)) is none
}

test "only a listed advertiser can be a rival" {
  var plan = abc_plan()
  plan.set_rivals(1, [2, 6])
  plan.set_rivals(6, [1])
  expect plan == abc_plan()
}

test "a deleted item's id isn't given to the next" {
  var plan = abc_plan()
  plan.remove_item(5)
  expect plan.add_item(spot("D", 10)) == 6
}

// Cat is 6, and all three are rivals who are kept apart.
fn three_kept_apart() -> Plan {
  var plan = abc_plan()
  cat = plan.find_or_add_advertiser("Cat")
  plan.set_rivals(cat, [1, 2, cat])
  plan.keep_all_rivals_apart()
  plan
}

// The settings of Ann and Bob, Ann and Cat, and Bob and Cat.
fn settings(plan: Plan) -> List<Bool> {
  [(1, 2), (1, 6), (2, 6)].map(((one, other)) => plan.are_kept_apart(one, other))
}

test "either side sets whether a pair is kept apart, and that's saved" {
  var plan = three_kept_apart()
  expect settings(plan) == [true, true, true]
  (one, other) = each((1, 2), (2, 1))
  plan.set_kept_apart(one, other, false)
  expect settings(json.decode<Plan>(json.encode(plan))) == [false, true, true]
  plan.set_kept_apart(one, other, true)
  expect settings(plan) == [true, true, true]
}

test "a rivalry that's withdrawn loses its setting, and the others keep theirs" {
  var plan = three_kept_apart()
  (one, other) = each((1, 2), (2, 1))
  plan.set_rivals(one, [6])
  plan.set_kept_apart(one, other, true)  // They aren't rivals now, so this does nothing.
  plan.set_rivals(one, [6, other])
  expect settings(plan) == [false, true, true]
}

test "deleting an advertiser forgets just its own pairs' settings" {
  var plan = three_kept_apart()
  plan.remove_advertiser(2)
  expect settings(plan) == [false, true, false]
}

test "a plan from before there were settings has every pair only reported" {
  older = json.encode(abc_plan()).replace(`"kept_apart":[],`, "")
  expect not older.contains("apart") and json.try_decode<Plan>(older) == abc_plan()
}
