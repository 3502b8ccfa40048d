// The plan is all that the manager edits, and all that's saved.
import json { Json }
import unicode
import ./clock { Hours }
import ./item { Area, Item }

pub type Color = red | orange | brown | olive | green | teal | sky | blue | violet | pink

pub Color is Json

pub data Advertiser is Json { key id: Int, name: Text, color: Color }

pub type Plan {
  pub readonly open: Hours,
  pub readonly items: List<Item>,
  pub readonly advertisers: List<Advertiser>,
  rivalries: List<(Int, Int)>,
  next_id: Int,
}
  // A file that breaks one of these is refused when it's read.
  // allow(slow-guard): One screen has dozens of items.
  claim every i, a in @items {
    a.id < @next_id and every j, b in @items { i == j or a.id != b.id }
  }
  // allow(slow-guard): It has fewer advertisers still.
  claim every i, a in @advertisers {
    a.id < @next_id and every j, b in @advertisers { i == j or a.id != b.id }
  }

pub Plan is Json

pub fn Plan.new() -> Plan {
  Plan {
    open: Hours { from: 9 * 60, to: 21 * 60 },
    items: [],
    advertisers: [],
    rivalries: [],
    next_id: 1,
  }
}

pub fn Plan.set_open(edit self, hours: Hours) { @open = hours }

// Gives the item a new id, and returns that.
pub fn Plan.add_item(edit self, take item: Item) -> ignorable Int {
  @items.push(Item { ..item, id: @next_id })
  @next_id += 1
  @next_id - 1
}

// Replaces the item that has this id, or adds it if it has been deleted meanwhile.
pub fn Plan.save_item(edit self, item: Item) -> ignorable Int {
  index = @items.find_where(it => it.id == item.id) else return @add_item(item)
  @items[index] = item
  item.id
}

pub fn Plan.remove_item(edit self, id: Int) {
  index = @items.find_where(it => it.id == id) else return
  _ = @items.remove(index)
}

// Puts an item in an area's playlist, just before another or else at the end.
pub fn Plan.move_item(edit self, id: Int, area: Area, before: Int?) {
  from = @items.find_where(it => it.id == id) else return
  moved = Item { ..@items.remove(from), area }
  to = @items.find_where(it => it.id == before) else @items.size
  @items.insert(to, moved)
}

pub fn Plan.advertiser_of(self, item: Item) -> read Advertiser? {
  @advertisers.first_where(it => it.id == item.advertiser)
}

pub const house_name = "The center"

pub fn Plan.owner_name(self, item: Item) -> Text { @advertiser_of(item)?.name else house_name }

pub fn Plan.advertiser_named(self, name: Str) -> Int? {
  @advertisers.first_where(it => unicode.name_key(it.name) == unicode.name_key(name))?.id
}

// Returns the id of the advertiser with this name, who's added if need be. If one shop were
// entered twice, its rivals would be declared for only some of its items.
pub fn Plan.find_or_add_advertiser(edit self, name: Str) -> Int {
  if @advertiser_named(name) is some(id) { return id }

  color = Color.all.min_by(color => @advertisers.count(it => it.color == color))
    else panic("there are colors")
  @advertisers.push(Advertiser { id: @next_id, name: unicode.trim(name), color })
  @next_id += 1
  @next_id - 1
}

// Returns false if the name is blank, or is another advertiser's.
pub fn Plan.rename_advertiser(edit self, id: Int, name: Str) -> Bool {
  index = @advertisers.find_where(it => it.id == id) else return false
  if unicode.trim(name).is_empty() or (@advertiser_named(name) else id) != id { return false }
  @advertisers[index].name = unicode.trim(name)
  true
}

pub fn Plan.recolor_advertiser(edit self, id: Int, color: Color) {
  index = @advertisers.find_where(it => it.id == id) else return
  @advertisers[index].color = color
}

// The advertiser's items and rivalries go too.
pub fn Plan.remove_advertiser(edit self, id: Int) {
  index = @advertisers.find_where(it => it.id == id) else return
  _ = @advertisers.remove(index)
  @items.retain(item => item.advertiser != id)
  @set_rivals(id, [])
}

pub fn Plan.are_rivals(self, one: Int, other: Int) -> Bool {
  one != other and (@rivalries.has((one, other)) or @rivalries.has((other, one)))
}

pub fn Plan.set_rivals(edit self, id: Int, rivals: [Int]) {
  // A rivalry goes both ways, whichever side declares or withdraws it.
  claim every other: Int {
    @are_rivals(other, id) == (other != id and rivals.has(other))
  }

  claim every one: Int {
    every other: Int {
      one == id or other == id or @are_rivals(one, other) == (old self).are_rivals(one, other)
    }
  }

  @rivalries.retain(((one, other)) => one != id and other != id)
  @rivalries.extend(rivals.map(rival => (id, rival)))
}

pub fn Plan.are_rival_items(self, one: Item, other: Item) -> Bool {
  one.advertiser is some(a) and other.advertiser is some(b) and @are_rivals(a, b)
}
