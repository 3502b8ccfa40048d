// A model of one zone by itself, for plans where no rivals are kept apart. It has no waiting line,
// so it's short enough to check by eye.
import ../clock { Hours }
import ../item { Area, Item }
import ../track { Frame }
import ./basics { is_under, items_in, may_start, next_frame }
import ./takeover_queue

// What the zone shows at each second that the screen is on.
pub fn play(all: [Item], zone: Area, open: Hours) -> List<Frame?> {
  (items, above) = (items_in(all, zone), items_in(all, :takeover))
  var frames = List<Frame?>(), turn = 0, playing: Frame? = none
  for tick, cover in takeover_queue.play(above, open).frames {
    time = open.start() + tick
    if cover is some(frame) and is_under(cover, above, zone) {
      if above[frame.slot].takeover.restarts.has(zone) { (turn, playing) = (0, none) }
      frames.push(none)
      continue
    }

    is_resuming = tick > 0 and frames[tick - 1] is none
    if is_resuming and playing is some(frame) and not may_start(items[frame.slot], time) {
      playing = none
    }

    for step in 0..items.size {
      slot = (turn + step) % items.size
      if playing is none and may_start(items[slot], time) {
        playing = Frame { slot, elapsed: 0 }
        turn = slot + 1
      }
    }

    frames.push(playing)
    if playing is some(frame) { playing = next_frame(items, frame) }
  }

  frames
}
