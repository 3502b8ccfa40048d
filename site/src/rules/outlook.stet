// What the ticker can see coming. A takeover can't wait for a rival, and nor can a paused item, and
// nothing is cut short. So a ticker item mustn't start if it would be on screen with one of those.
import ./clock { Second }
import ./covers
import ./item { Area, Item }
import ./plan { has_pair }
import ./track { Track }

// `main` and `sidebar` are the items that are paused in those zones.
pub data Outlook {
  takeovers: read Track,
  closing: Second,
  kept_apart: [(Int, Int)],
  main: Item? = none,
  sidebar: Item? = none,
}

pub fn Outlook.blocks(self, item: Item, now: Second) -> Bool {
  if @kept_apart.is_empty() { return false }
  id = item.advertiser else return false
  end = @end_of_play(item, now)
  @shares_with_a_rival(id, now, end)
    or @resumes_a_rival(id, :main, @main, now, end)
    or @resumes_a_rival(id, :sidebar, @sidebar, now, end)
}

fn Outlook.is_kept_from(self, id: Int, item: Item) -> Bool {
  item.advertiser is some(other) and has_pair(@kept_apart, id, other)
}

// When a play in the ticker would finish, or be dropped. Each pause puts that off.
fn Outlook.end_of_play(self, item: Item, start: Second) -> Int {
  var time = start, finish = min(start + item.duration(), @closing)
  while covers.first(@takeovers, :ticker, time, finish) is some(cover) {
    if covers.effect_of(@takeovers, cover, :ticker) == :restart { return cover.start }
    time = cover.end
    finish = min(finish + cover.seconds(), @closing)
    if not item.is_allowed_at(time) and covers.first(@takeovers, :ticker, time, time + 1) is none {
      return time
    }
  }

  finish
}

// Whether a rival's takeover keeps the ticker playing for any of this stretch.
fn Outlook.shares_with_a_rival(self, id: Int, from: Second, to: Int) -> Bool {
  @takeovers.during(from, to).any(it => {
    covers.effect_of(@takeovers, it, :ticker) == :keep_playing
      and @is_kept_from(id, @takeovers.items[it.slot])
  })
}

// Whether the zone's paused item is a rival's, and comes back during this stretch.
fn Outlook.resumes_a_rival(
  self,
  id: Int,
  zone: Area,
  paused: Item?,
  from: Second,
  to: Int,
) -> Bool {
  item = paused else return false
  if not @is_kept_from(id, item) { return false }

  var back = from
  for it in @takeovers.during(from, to) {
    if it.start > back { break }
    if covers.effect_of(@takeovers, it, zone) == :restart { return false }
    back = it.end
  }

  back < to and item.is_allowed_at(back)
}
