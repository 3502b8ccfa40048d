// An item as it's being typed into the form, when it may not make sense yet.
import unicode
import ./clock { Hours, Second, all_day }
import ./item { Area, Clip, Item, Length, Picture, Repeat, Takeover }
import ./names { is_strictly_blank, is_visibly_blank, match_loosely, match_strictly }
import ./plan { Plan }

pub data TypedHours { from: Text, to: Text }

pub fn TypedHours.of(hours: Hours) -> TypedHours {
  TypedHours { from: clock.minute_text(hours.from), to: clock.minute_text(hours.to) }
}

// An item and its advertiser's name, as they were when its form was opened.
pub data Original { item: Item, owner: Text }

pub data ItemDraft {
  original: Original? = none,  // A new item has none.
  area: Area,
  title: Text = "",
  detail: Text = "",
  picture: Picture = :star,
  advertiser: Text = "",
  length: Text = "15",
  cut_from_start: Text = "0",
  cut_from_end: Text = "0",
  is_all_day: Bool = true,
  hours: List<TypedHours>,
  repeat: Text = "60",
  takeover: Takeover = Takeover {},  // The form sets its Effects. `repeat` goes in when it's saved.
}

pub table Mistake | message: Str {
  title           | "Give the item a title."
  length          | "The clip's length has to be a whole number of seconds, from 1 to 86400."
  trim            | "Cut whole seconds, and leave at least one to play."
  hours           | "Write hours like 09:00 to 17:30. If they cross midnight, add them in two parts."
  repeat          | "Repeat every 1 to 1440 minutes, or leave that blank to play once."
  outdated        | "Another tab has changed this item or its advertiser. Open it again, or save a copy."
}

pub fn ItemDraft.blank(area: Area, plan: Plan) -> ItemDraft {
  ItemDraft { area, is_all_day: area != :takeover, hours: [TypedHours.of(plan.open)] }
}

pub fn ItemDraft.of(item: Item, plan: Plan) -> ItemDraft {
  is_all_day = item.hours == [all_day]
  ItemDraft {
    original: Original { item, owner: plan.owner_name(item) },
    area: item.area,
    title: item.title,
    detail: item.detail,
    picture: item.picture,
    advertiser: plan.advertiser_of(item)?.name else "",
    length: "{item.clip.length}",
    cut_from_start: "{item.clip.from}",
    cut_from_end: "{item.clip.length - item.clip.to}",
    is_all_day,
    hours: if is_all_day { [TypedHours.of(plan.open)] } else { item.hours.map(TypedHours.of) },
    repeat: item.takeover.repeat.map(minutes => "{minutes}") else "",
    takeover: item.takeover,
  }
}

fn read_number(text: Str) -> Second? {
  if text.is_blank() { 0 } else { Second.of(try text.trim().to_int()) }
}

pub fn ItemDraft.clip(self) -> Clip fails Mistake {
  // Three numbers are accepted if they leave something to play, and each cut comes off its own end.
  claim if read_number(@length) is some(whole)
      and read_number(@cut_from_start) is some(head)
      and read_number(@cut_from_end) is some(tail)
      and head + tail < whole {
    succeeds
      and result.length == whole
      and every second: Int { result.keeps(second) == (head <= second < whole - tail) }
  } else {
    fails
  }

  length = Length.of(read_number(@length) else fail Mistake.length) else fail Mistake.length
  from = read_number(@cut_from_start) else fail Mistake.trim
  cut = read_number(@cut_from_end) else fail Mistake.trim
  if from + cut >= length { fail Mistake.trim }
  Clip { length, from, to: length - cut }
}

fn ItemDraft.allowed_hours(self) -> List<Hours> fails Mistake {
  if @is_all_day { return [all_day] }
  @hours.map(it => clock.read_hours(it.from, it.to) else fail Mistake.hours)
}

fn ItemDraft.takeover_with_repeat(self) -> Takeover fails Mistake {
  repeat = if read_number(@repeat) is some(minutes) { Repeat.of(minutes) } else { none }

  // The form hides this field for an item in a zone, so there it can't be a mistake.
  if repeat is none and not @repeat.is_blank() and @area == :takeover { fail Mistake.repeat }
  Takeover { ..@takeover, repeat }
}

pub spec fn ItemDraft.describes(self, item: Item, plan: Plan) -> Bool {
  name = unicode.trim(@advertiser)
  has_owner = if plan.means_the_center(name) {
    item.advertiser is none
  } else {
    plan.advertisers.any(it => it.id == item.advertiser and match_loosely(it.name, name))
  }

  has_owner
    and item.area == @area
    and item.title == unicode.trim(@title)
    and item.detail == unicode.trim(@detail)
    and item.picture == @picture
    and @clip() returns clip
    and item.clip == clip
    and @allowed_hours() returns hours
    and item.hours == hours
    and @takeover_with_repeat() returns takeover
    and item.takeover == takeover
}

pub spec fn ItemDraft.was_opened_on(self, item: Item, plan: Plan) -> Bool {
  @original is some(seen) and seen.item == item and every it in plan.advertisers {
    if it.id == item.advertiser { it.name == seen.owner }
  }
}

fn ItemDraft.is_outdated(self, plan: Plan) -> Bool {
  claim result == plan.items.any(it => it.id == @original?.item.id and not @was_opened_on(it, plan))

  seen = @original else return false
  item = plan.items.first_where(it => it.id == seen.item.id) else return false
  item != seen.item or (plan.advertiser_of(item) is some(owner) and owner.name != seen.owner)
}

// Returns the item's id. An advertiser whose name is new is added to the plan too.
pub fn ItemDraft.save_in(self, edit plan: Plan) -> Int fails Mistake {
  claim if fails { identical(plan, old plan) }

  // A form is refused only for a mistake in one of its fields, or because it's outdated.
  claim if @clip() returns _ and @allowed_hours() returns _ and @takeover_with_repeat() returns _ {
    fails == (is_visibly_blank(unicode.trim(@title)) or @is_outdated(old plan))
  }

  // The item gets what was typed, and keeps its id unless it's new or was deleted meanwhile.
  claim if succeeds {
    any it in plan.items { it.id == result and @describes(it, plan) }
  }

  claim every index, it in old plan.items {
    if succeeds {
      (it.id == result) == (it.id == @original?.item.id) and plan.items.get(index)?.id == it.id
    }
  }

  // If the plan has two spellings of a name, the item goes to the one that was typed.
  claim every owner in old plan.advertisers {
    if succeeds
        and not is_strictly_blank(unicode.trim(@advertiser))
        and match_strictly(owner.name, unicode.trim(@advertiser)) {
      any it in plan.items { it.id == result and it.advertiser == owner.id }
    }
  }

  // A save replaces only what the form showed, whatever has happened to the plan since.
  claim every it in old plan.items { plan.items.has(it) or @was_opened_on(it, old plan) }

  // The rest of the plan is as it was.
  claim if succeeds {
    plan.items_besides(result) == (old plan).items_besides(result)
  }

  claim plan.open == old plan.open
  claim plan.kept_apart == old plan.kept_apart
  claim every index, it in old plan.advertisers { plan.advertisers.get(index) == it }
  claim every one: Int {
    every other: Int {
      plan.are_rivals(one, other) == (old plan).are_rivals(one, other)
    }
  }

  title = unicode.trim(@title)
  if is_visibly_blank(title) { fail Mistake.title }
  (clip, hours, takeover) = (@clip(), @allowed_hours(), @takeover_with_repeat())
  if @is_outdated(plan) { fail Mistake.outdated }

  name = unicode.trim(@advertiser)
  advertiser = if plan.means_the_center(name) {
    none
  } else {
    some(plan.find_or_add_advertiser(name))
  }

  item = Item {
    id: 0,
    area: @area,
    title,
    detail: unicode.trim(@detail),
    picture: @picture,
    advertiser,
    clip,
    hours,
    takeover,
  }

  seen = @original else return plan.add_item(item)
  plan.save_item(Item { ..item, id: seen.item.id })
}
