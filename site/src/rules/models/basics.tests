// The models in this folder tick through a day a second at a time, and day.tests compares Day with
// them. They repeat its rules on purpose, and use none of its code, or any from specs/. These are
// the few facts that they share.
import ../item { Area, Item }
import ../track { Frame }

pub fn items_in(items: [Item], area: Area) -> List<Item> { items.filter(it => it.area == area) }

pub fn may_start(item: Item, time: Int) -> Bool {
  item.hours.any(it => it.from <= time / 60 < it.to)
}

// The frame after this one, or none if the play is over.
pub fn next_frame(items: [Item], frame: Frame) -> Frame? {
  clip = items[frame.slot].clip
  if clip.from + frame.elapsed + 1 == clip.to { return none }
  Frame { ..frame, elapsed: frame.elapsed + 1 }
}

// Whether `cover`, which is a frame of one of the takeovers `above`, hides this zone.
pub fn is_under(cover: Frame?, above: [Item], zone: Area) -> Bool {
  cover is some(frame) and not (zone == :ticker and above[frame.slot].takeover.keeps_ticker)
}
