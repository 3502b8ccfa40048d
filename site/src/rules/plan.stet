// The plan is all that the manager edits, and all that's saved.
import json { Json }
import text_search
import unicode
import ./clock { Hours }
import ./item { Area, Item }
import ./names { is_strictly_blank, is_visibly_blank, match_loosely, match_strictly, match_visibly }

pub type Color = red | orange | brown | olive | green | teal | sky | blue | violet | pink

pub Color is Json

pub data Advertiser is Json { key id: Int, name: Text, color: Color }

// Other programs that read JSON round a number that's larger than this.
const id_limit = (1 << 53) - 1

pub fn is_listed(id: Int, advertisers: [Advertiser]) -> Bool { advertisers.any(it => it.id == id) }

pub type Plan {
  pub readonly open: Hours,
  pub readonly items: List<Item>,
  pub readonly advertisers: List<Advertiser>,
  rivalries: List<(Int, Int)>,
  pub readonly kept_apart: List<(Int, Int)> = [],  // The other rivals are only reported.
  next_id: Int,
}
  // Every edit keeps these, and a file that breaks one is refused when it's read.
  // allow(slow-guard): One screen has dozens of items.
  claim every i, a in @items {
    a.id < @next_id and every j, b in @items { i == j or a.id != b.id }
  }
  // allow(slow-guard): It has fewer advertisers still.
  claim every i, a in @advertisers {
    a.id < @next_id and every j, b in @advertisers { i == j or a.id != b.id }
  }
  claim 1 <= @next_id <= id_limit
  claim every it in @items { not is_strictly_blank(it.title) }
  claim every it in @advertisers { not is_strictly_blank(it.name) }
  // If one shop were entered twice, its rivals would be declared for only some of its items.
  // allow(slow-guard): Each name's key is worked out just once.
  claim all_differ(@advertisers.map(it => names.strict_key(it.name)))
  // Without these two, a new advertiser could come into items or rivals along with its id.
  // allow(slow-guard): This only compares ids.
  claim every it in @items {
    if it.advertiser is some(id) { is_listed(id, @advertisers) }
  }
  // allow(slow-guard): So does this.
  claim every it in @rivalries {
    is_listed(it.0, @advertisers) and is_listed(it.1, @advertisers)
  }
  // A setting can't outlive its rivalry, so one that's declared again is only reported.
  // allow(slow-guard): This only compares ids too.
  claim every it in @kept_apart { has_pair(@rivalries, it.0, it.1) }

// A pair is two different advertisers, in either order.
pub fn has_pair(pairs: [(Int, Int)], one: Int, other: Int) -> Bool {
  one != other and (pairs.has((one, other)) or pairs.has((other, one)))
}

pub spec fn all_differ(keys: [Text?]) -> Bool {
  every i, a in keys {
    every j, b in keys { i == j or a != b }
  }
}

pub Plan is Json

// So no edit can make a plan that's then refused, whether from a file or from the browser.
pub proof fn every_plan_reads_back(plan: Plan) {
  claim json.try_decode<Plan>(json.encode(plan)) == plan
}

pub fn Plan.new() -> Plan {
  Plan {
    open: Hours { from: 9 * 60, to: 21 * 60 },
    items: [],
    advertisers: [],
    rivalries: [],
    next_id: 1,
  }
}

pub fn Plan.set_open(edit self, hours: Hours) {
  claim identical(self, Plan { ..old self, open: hours })

  @open = hours
}

// Nothing but the items differs from the earlier plan.
pub spec fn Plan.differs_in_items_alone(self, earlier: Plan) -> Bool {
  @open == earlier.open
    and @advertisers == earlier.advertisers
    and @rivalries == earlier.rivalries
    and @kept_apart == earlier.kept_apart
}

// All the items but one, with their hours and trims, and in their order.
pub spec fn Plan.items_besides(self, id: Int) -> [Item] { @items.filter(it => it.id != id) }

// Ids count up, so that a deleted item whose form is still open isn't taken for a newer one. Only a
// file that was edited by hand can bring the count to its limit, and then free ids are used again.
fn Plan.take_id(edit self) -> Int {
  claim result < @next_id and not @uses_id(result)
  claim identical(self, Plan { ..old self, next_id: @next_id })

  @next_id = min(@next_id + 1, id_limit)
  var id = @next_id - 1
  while @uses_id(id) { id -= 1 }
  id
}

fn Plan.uses_id(self, id: Int) -> Bool {
  @items.any(it => it.id == id) or is_listed(id, @advertisers)
}

// Gives the item a new id, and returns that.
pub fn Plan.add_item(edit self, take item: Item) -> ignorable Int {
  require not is_strictly_blank(item.title) and @has_owner_of(item)
  claim every it in old @items { it.id != result }
  claim @items == old @items + [Item { ..old item, id: result }]
  claim @differs_in_items_alone(old self)

  id = @take_id()
  @items.push(Item { ..item, id })
  id
}

// Replaces the item that has this id, or adds it if it has been deleted meanwhile.
pub fn Plan.save_item(edit self, item: Item) -> ignorable Int {
  require not is_strictly_blank(item.title) and @has_owner_of(item)
  claim if (old @items).any(it => it.id == item.id) {
    result == item.id and @items == (old @items).map(it => if it.id == item.id { item } else { it })
  } else {
    @items == old @items + [Item { ..item, id: result }]
  }

  claim @items_besides(result) == (old self).items_besides(result)
  claim @differs_in_items_alone(old self)

  index = @items.find_where(it => it.id == item.id) else return @add_item(item)
  @items[index] = item
  item.id
}

pub fn Plan.remove_item(edit self, id: Int) {
  claim @items == (old self).items_besides(id)
  claim @differs_in_items_alone(old self)

  index = @items.find_where(it => it.id == id) else return
  _ = @items.remove(index)
}

// Puts an item in an area's playlist, just before another or else at the end.
pub fn Plan.move_item(edit self, id: Int, area: Area, before: Int?) {
  // The others stay as they were, and the item itself changes only its area and its place.
  claim @items_besides(id) == (old self).items_besides(id) and @items.size == old @items.size
  claim every it in old @items {
    if it.id == id { @items.has(Item { ..it, area }) }
  }

  claim every index, it in @items {
    if it.id == id {
      if before != id and (old @items).any(other => other.id == before) {
        @items.get(index + 1)?.id == before
      } else {
        index == @items.size - 1
      }
    }
  }

  claim @differs_in_items_alone(old self)

  from = @items.find_where(it => it.id == id) else return
  moved = Item { ..@items.remove(from), area }
  prove @items.filter(it => it.id != id) == (old self).items_besides(id)
  to = @items.find_where(it => it.id == before) else @items.size
  @items.insert(to, moved)
}

pub fn Plan.has_owner_of(self, item: Item) -> Bool {
  is_listed(item.advertiser else return true, @advertisers)
}

pub fn Plan.advertiser_of(self, item: Item) -> read Advertiser? {
  @advertisers.first_where(it => it.id == item.advertiser)
}

pub const house_name = "The center"

pub fn Plan.owner_name(self, item: Item) -> Text { @advertiser_of(item)?.name else house_name }

// An older plan, or one from a file, may have two spellings of a name. Then the closer one decides.
pub fn Plan.advertiser_named(self, name: Str) -> Int? {
  claim every it in @advertisers {
    if match_strictly(it.name, name) { result == it.id }
  }

  if @advertisers.first_where(it => match_strictly(it.name, name)) is some(exact) {
    return exact.id
  }

  if @advertisers.first_where(it => match_visibly(it.name, name)) is some(alike) { return alike.id }
  @advertisers.first_where(it => match_loosely(it.name, name))?.id
}

// Who to offer for what has been typed so far. Enter takes the first, so whoever it names leads.
pub fn Plan.advertisers_matching(self, typed: Str) -> List<Advertiser> {
  claim if not typed.is_empty() and @advertiser_named(typed) is some(id) {
    result.first()?.id == id
  }

  if typed.is_empty() { return @advertisers }
  named = @advertiser_named(typed)
  others = @advertisers.filter(it => it.id != named)
  containing = others.filter(it => text_search.contains(it.name, typed))
  @advertisers.filter(it => it.id == named)
    + others.filter(it => match_loosely(it.name, typed))
    + containing.filter(it => not match_loosely(it.name, typed))
}

// The center goes by its own name, or by none. But a file may give an advertiser such a name, and
// then whatever looks like that advertiser's name is the advertiser's.
pub fn Plan.means_the_center(self, name: Str) -> Bool {
  // An advertiser's item never falls to the center, which has no rivals.
  claim if result and not is_strictly_blank(name) {
    not @advertisers.any(it => match_visibly(it.name, name))
  }

  if is_strictly_blank(name) { return true }
  could_mean_it = is_visibly_blank(name) or match_loosely(house_name, name)
  could_mean_it and not @advertisers.any(it => match_visibly(it.name, name))
}

pub spec fn Plan.differs_in_advertisers_alone(self, earlier: Plan) -> Bool {
  @open == earlier.open
    and @items == earlier.items
    and @rivalries == earlier.rivalries
    and @kept_apart == earlier.kept_apart
}

// Returns the id of the advertiser with this name, who's added if need be.
pub fn Plan.find_or_add_advertiser(edit self, name: Str) -> Int {
  require not is_strictly_blank(unicode.trim(name)) and not @means_the_center(name)
  claim any it in @advertisers { it.id == result and match_loosely(it.name, name) }
  claim if (old self).advertiser_named(name) is some(known) {
    result == known and identical(self, old self)
  }

  claim every index, it in old @advertisers { @advertisers.get(index) == it }
  claim @differs_in_advertisers_alone(old self)

  // A new advertiser has no rivals and no items.
  claim if (old self).advertiser_named(name) is none {
    @items.all(it => it.advertiser != result)
      and every other: Int { not @are_rivals(result, other) }
  }

  @advertiser_named(name) else @add_advertiser(name)
}

// This can add a second spelling of a name, so it isn't for names that are typed.
pub fn Plan.add_advertiser(edit self, name: Str) -> Int {
  require not is_strictly_blank(unicode.trim(name))
    and not @advertisers.any(it => match_strictly(it.name, name))

  color = Color.all.min_by(color => @advertisers.count(it => it.color == color))
    else panic("there are colors")
  id = @take_id()
  @advertisers.push(Advertiser { id, name: unicode.trim(name), color })
  id
}

// Returns false if the name is blank, or is the center's or another advertiser's.
pub fn Plan.rename_advertiser(edit self, id: Int, name: Str) -> Bool {
  claim result
    == (is_listed(id, old @advertisers)
      and not (old self).means_the_center(unicode.trim(name))
      and every it in old @advertisers { it.id == id or not match_loosely(it.name, name) })

  claim @advertisers == (old @advertisers).map(it => if result and it.id == id {
    Advertiser { ..it, name: unicode.trim(name) }
  } else {
    it
  })

  claim @differs_in_advertisers_alone(old self)

  index = @advertisers.find_where(it => it.id == id) else return false
  if @means_the_center(unicode.trim(name)) { return false }
  if @advertisers.any(it => it.id != id and match_loosely(it.name, name)) { return false }
  @advertisers[index].name = unicode.trim(name)
  true
}

pub fn Plan.recolor_advertiser(edit self, id: Int, color: Color) {
  claim @advertisers
    == (old @advertisers).map(it => if it.id == id { Advertiser { ..it, color } } else { it })
  claim @differs_in_advertisers_alone(old self)

  index = @advertisers.find_where(it => it.id == id) else return
  @advertisers[index].color = color
}

// The advertiser's items and rivalries go too.
pub fn Plan.remove_advertiser(edit self, id: Int) {
  claim @advertisers == (old @advertisers).filter(it => it.id != id) and @open == old @open
  claim if (old @advertisers).any(it => it.id == id) {
    @items == (old @items).filter(it => it.advertiser != id) and every one: Int {
      every other: Int {
        @are_rivals(one, other) == (one != id and other != id and (old self).are_rivals(one, other))
      }
    }
  } else {
    identical(self, old self)
  }

  claim every one: Int {
    every other: Int {
      @are_kept_apart(one, other)
        == (one != id and other != id and (old self).are_kept_apart(one, other))
    }
  }

  index = @advertisers.find_where(it => it.id == id) else return
  @items.retain(item => item.advertiser != id)
  @set_rivals(id, [])
  _ = @advertisers.remove(index)
}

pub fn Plan.are_rivals(self, one: Int, other: Int) -> Bool { has_pair(@rivalries, one, other) }

pub fn Plan.are_kept_apart(self, one: Int, other: Int) -> Bool { has_pair(@kept_apart, one, other) }

// An id that's no advertiser's is passed over, since another tab may just have deleted it.
pub fn Plan.set_rivals(edit self, id: Int, rivals: [Int]) {
  // A rivalry goes both ways, whichever side declares or withdraws it.
  claim every other: Int {
    @are_rivals(other, id)
      == (other != id
        and rivals.has(other)
        and is_listed(id, @advertisers)
        and is_listed(other, @advertisers))
  }

  claim every one: Int {
    every other: Int {
      one == id or other == id or @are_rivals(one, other) == (old self).are_rivals(one, other)
    }
  }

  // Rivalries that stay keep their settings, and new ones are only reported.
  claim every one: Int {
    every other: Int {
      @are_kept_apart(one, other)
        == ((old self).are_kept_apart(one, other) and @are_rivals(one, other))
    }
  }

  claim @open == old @open and @items == old @items and @advertisers == old @advertisers

  @kept_apart.retain(
    ((one, other)) => (one != id or rivals.has(other)) and (other != id or rivals.has(one))
  )
  @rivalries.retain(((one, other)) => one != id and other != id)
  if not is_listed(id, @advertisers) { return }
  @rivalries.extend(rivals.filter(it => is_listed(it, @advertisers)).map(rival => (id, rival)))
}

// Two who aren't rivals are passed over, since another tab may just have withdrawn their rivalry.
pub fn Plan.set_kept_apart(edit self, id: Int, rival: Int, is_kept_apart: Bool) {
  claim every one: Int {
    every other: Int {
      @are_kept_apart(one, other)
        == if (one, other) == (id, rival) or (one, other) == (rival, id) {
          is_kept_apart and @are_rivals(id, rival)
        } else {
          (old self).are_kept_apart(one, other)
        }
    }
  }

  claim identical(self, Plan { ..old self, kept_apart: @kept_apart })

  if not is_kept_apart {
    @kept_apart.retain(it => it != (id, rival) and it != (rival, id))
  } else if @are_rivals(id, rival) and not @are_kept_apart(id, rival) {
    @kept_apart.push((id, rival))
  }
}

pub fn Plan.keep_all_rivals_apart(edit self) {
  claim every one: Int {
    every other: Int { @are_kept_apart(one, other) == @are_rivals(one, other) }
  }

  claim identical(self, Plan { ..old self, kept_apart: @kept_apart })

  @kept_apart = @rivalries.filter(((one, other)) => one != other)
}

pub fn Plan.are_rival_items(self, one: Item, other: Item) -> Bool {
  one.advertiser is some(a) and other.advertiser is some(b) and @are_rivals(a, b)
}
