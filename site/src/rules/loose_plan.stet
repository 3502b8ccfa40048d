// Earlier versions of the page opened files that break a Plan's rules, and kept them in the
// browser. Refusing one of those now would lose the manager's work, so it's mended.
import json { Json }
import ./clock { Hours }
import ./item { Item }
import ./names { is_visibly_blank, match_visibly }
import ./plan { Advertiser, Plan, house_name }

data LoosePlan is Json {
  open: Hours,
  items: List<Item>,
  advertisers: List<Advertiser>,
  rivalries: List<(Int, Int)>,
  kept_apart: List<(Int, Int)> = [],
}

pub fn needs_mending(text: Str) -> Bool {
  json.try_decode<Plan>(text) is none and json.try_decode<LoosePlan>(text) is not none
}

pub fn read_saved(text: Str) -> Plan? {
  if json.try_decode<Plan>(text) is some(sound) { return sound }
  mend(try json.try_decode<LoosePlan>(text))
}

// Enters it all again, through the Plan's own edits.
fn mend(loose: LoosePlan) -> Plan {
  var plan = Plan(), new_ids = Map<Int, Int>()
  plan.set_open(loose.open)
  for advertiser in loose.advertisers {
    id = plan.add_advertiser(free_name(advertiser.name, plan))
    plan.recolor_advertiser(id, advertiser.color)
    new_ids[advertiser.id] = id
  }

  for old_id, id in new_ids {
    rivals = loose.rivalries.filter(it => it.0 == old_id).map(it => it.1)
      + loose.rivalries.filter(it => it.1 == old_id).map(it => it.0)
    plan.set_rivals(id, rivals.filter_map(it => new_ids.get(it)))
  }

  for (one, other) in loose.kept_apart {
    plan.set_kept_apart(new_ids.get(one) else continue, new_ids.get(other) else continue, true)
  }

  for item in loose.items {
    plan.add_item(Item {
      ..item,
      title: if is_visibly_blank(item.title) { "Untitled" } else { item.title },
      advertiser: if item.advertiser is some(id) { new_ids.get(id) } else { none },
    })
  }

  plan
}

// Two advertisers with one name may have different rivals, so they're numbered and not merged.
// Names that match only loosely are left alone, as they are in a sound plan.
fn free_name(wanted: Str, plan: Plan) -> Text {
  stem = if is_visibly_blank(wanted) { "Unnamed" } else { wanted }
  var name = "{stem}", number = 1
  while match_visibly(house_name, name)
      or plan.advertisers.any(it => match_visibly(it.name, name)) {
    number += 1
    name = "{stem} ({number})"
  }

  name
}
