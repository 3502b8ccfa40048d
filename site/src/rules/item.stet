// An item is one message: what it says, where it shows, how it's trimmed and when it's allowed.
import json { Json }
import ./clock { Hours, all_day }

pub table Area | label: Str {
  main         | "Main panel"
  sidebar      | "Sidebar"
  ticker       | "Ticker"
  takeover     | "Takeover"
}

pub Area is Json

// The areas that loop side by side. A takeover covers all three, or all but the ticker.
pub const zones: List<Area> = [:main, :sidebar, :ticker]

pub type Picture =
  | star
  | coffee
  | meal
  | pizza
  | shoes
  | shirt
  | phone
  | film
  | book
  | gift
  | sale
  | music
  | parking
  | notice

pub Picture is Json

pub type Length = Int where 1 <= it <= clock.seconds_a_day

// A clip is `length` seconds long, and only the part between `from` and `to` is played.
pub data Clip is Json { length: Length, from: clock.Second, to: Length } where from < to <= length

pub fn Clip.whole(length: Length) -> Clip { Clip { length, from: 0, to: length } }

// What a trim means: whether this second of the clip is left in. The first is second 0.
pub spec fn Clip.keeps(self, second: Int) -> Bool { @from <= second < @to }

// The claims use this where the code uses Item.duration, so that one slip can't change both.
pub spec fn Clip.seconds_kept(self) -> Int { @to - @from }

pub type Repeat = Int where 1 <= it <= clock.minutes_a_day

// A takeover comes back every `repeat` minutes. The other two fields are how its Effects are saved:
// it restarts the zones in `restarts` and pauses the others, unless it keeps the ticker playing.
// Code goes through `effect_on` and `set_effect`, and leaves those fields to the claims and models.
pub data Takeover is Json {
  repeat: Repeat? = 60,
  restarts: List<Area> = [],
  keeps_ticker: Bool = false,
}

// What a takeover does to a zone.
pub table Effect | label: Str {
  pause          | "Pause"
  restart        | "Restart"
  keep_playing   | "Keep playing"
}

pub fn effects_for(zone: Area) -> List<Effect> {
  if zone == :ticker { [:pause, :restart, :keep_playing] } else { [:pause, :restart] }
}

pub fn Takeover.effect_on(self, zone: Area) -> Effect {
  if zone == :ticker and @keeps_ticker { return :keep_playing }
  if @restarts.has(zone) { :restart } else { :pause }
}

pub fn Takeover.set_effect(edit self, zone: Area, effect: Effect) {
  require effects_for(zone).has(effect)
  claim every it in zones {
    @effect_on(it) == if it == zone { effect } else { (old self).effect_on(it) }
  }

  @restarts = zones.filter(it => if it == zone { effect == :restart } else { @restarts.has(it) })
  if zone == :ticker { @keeps_ticker = effect == :keep_playing }
}

pub data Item is Json {
  key id: Int,
  area: Area,
  title: Text,
  detail: Text = "",
  picture: Picture = :star,
  advertiser: Int? = none,  // The center's own messages have none.
  clip: Clip,
  hours: List<Hours> = [all_day],
  takeover: Takeover = Takeover {},  // An item in a zone keeps this, in case it's moved back.
}

// How many seconds one play lasts, once it's trimmed.
pub fn Item.duration(self) -> Length {
  claim result == range_list(0, @clip.length).count(second => @clip.keeps(second))

  prove every until in 0..=@clip.length {
    range_list(0, until).count(second => @clip.keeps(second))
      == max(0, min(until, @clip.to) - @clip.from)
  }

  @clip.to - @clip.from
}

// Which second of the clip is on, this far into a play.
pub fn Item.clip_second(self, elapsed: Int) -> Int { @clip.from + elapsed }

pub proof fn a_play_is_what_the_trim_keeps(item: Item, elapsed: clock.Second) {
  // Nothing that was cut is played, and the play doesn't end while there's more to show.
  claim item.clip.keeps(item.clip_second(elapsed)) == (elapsed < item.duration())

  // Nothing that was kept is skipped.
  claim not item.clip.keeps(item.clip_second(0) - 1)
  claim item.clip_second(elapsed + 1) == item.clip_second(elapsed) + 1
}

pub fn Item.is_allowed_at(self, time: Int) -> Bool {
  claim result == (any hours in @hours { hours.from * 60 <= time < hours.to * 60 })

  @hours.any(hours => hours.has(time))
}

pub fn Item.hours_label(self) -> Text {
  if @hours.is_empty() { return "No hours" }
  if @hours.has(all_day) { "All day" } else { @hours.map(hours => hours.label()).join(", ") }
}
