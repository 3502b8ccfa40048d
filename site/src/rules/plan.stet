// The plan is all that the manager edits, and all that's saved.
import json { Json }
import unicode
import ./clock { Hours }
import ./item { Area, Item }

pub type Color = red | orange | brown | olive | green | teal | sky | blue | violet | pink

pub Color is Json

pub data Advertiser is Json { key id: Int, name: Text, color: Color }

pub type Plan {
  pub readonly open: Hours,
  pub readonly items: List<Item>,
  pub readonly advertisers: List<Advertiser>,
  rivalries: List<(Int, Int)>,
  next_id: Int,
}
  // A file that breaks one of these is refused when it's read.
  // allow(slow-guard): One screen has dozens of items.
  claim every i, a in @items {
    a.id < @next_id and every j, b in @items { i == j or a.id != b.id }
  }
  // allow(slow-guard): It has fewer advertisers still.
  claim every i, a in @advertisers {
    a.id < @next_id and every j, b in @advertisers { i == j or a.id != b.id }
  }

pub Plan is Json

pub fn Plan.new() -> Plan {
  Plan {
    open: Hours { from: 9 * 60, to: 21 * 60 },
    items: [],
    advertisers: [],
    rivalries: [],
    next_id: 1,
  }
}

pub fn Plan.set_open(edit self, hours: Hours) {
  claim identical(self, Plan { ..old self, open: hours })

  @open = hours
}

// Nothing but the items differs from the earlier plan.
pub spec fn Plan.differs_in_items_alone(self, earlier: Plan) -> Bool {
  @open == earlier.open and @advertisers == earlier.advertisers and @rivalries == earlier.rivalries
}

// All the items but one, with their hours and trims, and in their order.
pub spec fn Plan.items_besides(self, id: Int) -> [Item] { @items.filter(it => it.id != id) }

// Gives the item a new id, and returns that.
pub fn Plan.add_item(edit self, take item: Item) -> ignorable Int {
  claim every it in old @items { it.id != result }
  claim @items == old @items + [Item { ..old item, id: result }]
  claim @differs_in_items_alone(old self)

  @items.push(Item { ..item, id: @next_id })
  @next_id += 1
  @next_id - 1
}

// Replaces the item that has this id, or adds it if it has been deleted meanwhile.
pub fn Plan.save_item(edit self, item: Item) -> ignorable Int {
  claim if (old @items).any(it => it.id == item.id) {
    result == item.id and @items == (old @items).map(it => if it.id == item.id { item } else { it })
  } else {
    @items == old @items + [Item { ..item, id: result }]
  }

  claim @items_besides(result) == (old self).items_besides(result)
  claim @differs_in_items_alone(old self)

  index = @items.find_where(it => it.id == item.id) else return @add_item(item)
  @items[index] = item
  item.id
}

pub fn Plan.remove_item(edit self, id: Int) {
  claim @items == (old self).items_besides(id)
  claim @differs_in_items_alone(old self)

  index = @items.find_where(it => it.id == id) else return
  _ = @items.remove(index)
}

// Puts an item in an area's playlist, just before another or else at the end.
pub fn Plan.move_item(edit self, id: Int, area: Area, before: Int?) {
  // The others stay as they were, and the item itself changes only its area and its place.
  claim @items_besides(id) == (old self).items_besides(id) and @items.size == old @items.size
  claim every it in old @items {
    if it.id == id { @items.has(Item { ..it, area }) }
  }

  claim every index, it in @items {
    if it.id == id {
      if before != id and (old @items).any(other => other.id == before) {
        @items.get(index + 1)?.id == before
      } else {
        index == @items.size - 1
      }
    }
  }

  claim @differs_in_items_alone(old self)

  from = @items.find_where(it => it.id == id) else return
  moved = Item { ..@items.remove(from), area }
  prove @items.filter(it => it.id != id) == (old self).items_besides(id)
  to = @items.find_where(it => it.id == before) else @items.size
  @items.insert(to, moved)
}

pub fn Plan.advertiser_of(self, item: Item) -> read Advertiser? {
  @advertisers.first_where(it => it.id == item.advertiser)
}

pub const house_name = "The center"

pub fn Plan.owner_name(self, item: Item) -> Text { @advertiser_of(item)?.name else house_name }

pub fn Plan.advertiser_named(self, name: Str) -> Int? {
  @advertisers.first_where(it => unicode.name_key(it.name) == unicode.name_key(name))?.id
}

pub spec fn Plan.differs_in_advertisers_alone(self, earlier: Plan) -> Bool {
  @open == earlier.open and @items == earlier.items and @rivalries == earlier.rivalries
}

// Returns the id of the advertiser with this name, who's added if need be. If one shop were
// entered twice, its rivals would be declared for only some of its items.
pub fn Plan.find_or_add_advertiser(edit self, name: Str) -> Int {
  claim @advertisers.any(it => it.id == result)
  claim every index, it in old @advertisers { @advertisers.get(index) == it }
  claim @differs_in_advertisers_alone(old self)

  if @advertiser_named(name) is some(id) { return id }

  color = Color.all.min_by(color => @advertisers.count(it => it.color == color))
    else panic("there are colors")
  @advertisers.push(Advertiser { id: @next_id, name: unicode.trim(name), color })
  @next_id += 1
  @next_id - 1
}

// Returns false if the name is blank, or is another advertiser's.
pub fn Plan.rename_advertiser(edit self, id: Int, name: Str) -> Bool {
  claim @advertisers == (old @advertisers).map(it => if result and it.id == id {
    Advertiser { ..it, name: unicode.trim(name) }
  } else {
    it
  })

  claim @differs_in_advertisers_alone(old self)

  index = @advertisers.find_where(it => it.id == id) else return false
  if unicode.trim(name).is_empty() or (@advertiser_named(name) else id) != id { return false }
  @advertisers[index].name = unicode.trim(name)
  true
}

pub fn Plan.recolor_advertiser(edit self, id: Int, color: Color) {
  claim @advertisers
    == (old @advertisers).map(it => if it.id == id { Advertiser { ..it, color } } else { it })
  claim @differs_in_advertisers_alone(old self)

  index = @advertisers.find_where(it => it.id == id) else return
  @advertisers[index].color = color
}

// The advertiser's items and rivalries go too.
pub fn Plan.remove_advertiser(edit self, id: Int) {
  claim @advertisers == (old @advertisers).filter(it => it.id != id) and @open == old @open
  claim if (old @advertisers).any(it => it.id == id) {
    @items == (old @items).filter(it => it.advertiser != id) and every one: Int {
      every other: Int {
        @are_rivals(one, other) == (one != id and other != id and (old self).are_rivals(one, other))
      }
    }
  } else {
    identical(self, old self)
  }

  index = @advertisers.find_where(it => it.id == id) else return
  _ = @advertisers.remove(index)
  @items.retain(item => item.advertiser != id)
  @set_rivals(id, [])
}

pub fn Plan.are_rivals(self, one: Int, other: Int) -> Bool {
  one != other and (@rivalries.has((one, other)) or @rivalries.has((other, one)))
}

pub fn Plan.set_rivals(edit self, id: Int, rivals: [Int]) {
  // A rivalry goes both ways, whichever side declares or withdraws it.
  claim every other: Int {
    @are_rivals(other, id) == (other != id and rivals.has(other))
  }

  claim every one: Int {
    every other: Int {
      one == id or other == id or @are_rivals(one, other) == (old self).are_rivals(one, other)
    }
  }

  claim @open == old @open and @items == old @items and @advertisers == old @advertisers

  @rivalries.retain(((one, other)) => one != id and other != id)
  @rivalries.extend(rivals.map(rival => (id, rival)))
}

pub fn Plan.are_rival_items(self, one: Item, other: Item) -> Bool {
  one.advertiser is some(a) and other.advertiser is some(b) and @are_rivals(a, b)
}
