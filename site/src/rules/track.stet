// A track is what one area shows through the day. The preview, the report and the search for
// overlaps all read the same tracks.
import ./clock { Second }
import ./item { Item }

// An unbroken stretch of the item that's at `slot` in the playlist. `played` is how many of its
// seconds had been seen before a pause, and is 0 if this is the start of a play.
pub data Showing { slot: Size, start: Second, end: Second, played: Second = 0 } where start < end

pub fn Showing.covers(self, time: Int) -> Bool { @start <= time < @end }
pub fn Showing.seconds(self) -> Second { @end - @start }

pub type Track { pub readonly items: List<Item>, pub readonly showings: List<Showing> }
  claim every showing in @showings { suits(showing, @items) }
  claim every later in 0..@showings.size {
    every earlier in 0..later { can_follow(@showings[earlier], @showings[later]) }
  }

// No item starts or resumes outside its allowed hours, or runs past the end of its trim.
pub spec fn suits(showing: Showing, items: [Item]) -> Bool {
  showing.slot < items.size
    and items[showing.slot].is_allowed_at(showing.start)
    and showing.played + showing.end - showing.start <= items[showing.slot].clip.seconds_kept()
}

// An area shows one thing at a time, and an item only resumes after a break.
pub spec fn can_follow(earlier: Showing, later: Showing) -> Bool {
  if later.played == 0 { earlier.end <= later.start } else { earlier.end < later.start }
}

pub spec fn Track.lies_within(self, from: Int, to: Int) -> Bool {
  every showing in @showings { from <= showing.start and showing.end <= to }
}

pub spec fn Track.is_on(self, time: Int) -> Bool {
  any showing in @showings { showing.start <= time < showing.end }
}

pub fn Track.new(take items: List<Item>) -> Track { Track { items, showings: [] } }

pub fn Track.add(edit self, showing: Showing) {
  proved require suits(showing, @items)
  proved require every earlier in @showings { can_follow(earlier, showing) }

  @showings.push(showing)
}

// How many showings are over by this time.
pub fn Track.count_ended(self, time: Int) -> Size {
  claim result <= @showings.size
  claim every index, showing in @showings { (index < result) == (showing.end <= time) }

  @showings.partition_point(showing => showing.end <= time)
}

pub fn Track.showing_at(self, time: Int) -> Showing? {
  claim every showing in @showings {
    if showing.covers(time) { result == showing }
  }

  claim if result is some(showing) { @showings.has(showing) and showing.covers(time) }

  next = try @showings.get(@count_ended(time))
  if next.start <= time { next } else { none }
}

// One second of the preview: an item, and how far into its play that is.
pub data Frame { slot: Size, elapsed: Int }

pub fn Track.frame_at(self, time: Int) -> Frame? {
  claim if result is some(frame) {
    frame.slot < @items.size and 0 <= frame.elapsed < @items[frame.slot].clip.seconds_kept()
  }

  // Nobody who watches the preview sees an item begin outside its hours.
  claim if result is some(frame) and frame.elapsed == 0 { @items[frame.slot].is_allowed_at(time) }

  showing = try @showing_at(time)
  Frame { slot: showing.slot, elapsed: showing.played + time - showing.start }
}

// Whether this showing is a whole play, from the item's first second to its last.
pub fn Track.is_complete(self, showing: Showing) -> Bool {
  @items.get(showing.slot) is some(item) and showing.seconds() == item.duration()
}

pub fn Track.complete_plays(self, slot: Size) -> Int {
  @showings.count(it => it.slot == slot and @is_complete(it))
}

// A play counts once, however many times it's paused.
pub fn Track.interrupted_plays(self, slot: Size) -> Int {
  @showings.count(it => it.slot == slot and it.played == 0 and not @is_complete(it))
}

pub fn Track.seconds_shown(self, slot: Size) -> Int {
  @showings.sum(it => if it.slot == slot { it.seconds() } else { 0 })
}

// The showings that are on for any of this stretch.
pub fn Track.during(self, from: Int, to: Int) -> [Showing] {
  claim every it in result { @showings.has(it) and from < it.end and it.start < to }
  claim every it in @showings { result.has(it) or it.end <= from or to <= it.start }

  unfinished = @showings[@count_ended(from)..]
  unfinished[..unfinished.partition_point(showing => showing.start < to)]
}
