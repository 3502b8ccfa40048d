// A model of the takeovers, which queue for the screen. The models of the zones play beneath it.
import ../clock { Hours }
import ../item { Item }
import ../track { Frame }
import ./basics { may_start, next_frame }

fn due_times(item: Item, open: Hours) -> List<Int> {
  var times = List<Int>()
  for hours in item.hours {
    var minute: Int = if item.takeover.repeat is none {
      max(hours.from, open.from)
    } else {
      hours.from
    }

    while minute < hours.to {
      times.push(minute * 60)
      minute += item.takeover.repeat else 9999
    }
  }

  times
}

// What's on at each second, and the slot of each turn that's missed.
pub data Played { frames: List<Frame?>, missed: List<Size> }

pub fn play(items: [Item], open: Hours) -> Played {
  var frames = List<Frame?>(), queue = Deque<Size>(), playing: Frame? = none
  var missed = List<Size>()
  due = items.map(item => due_times(item, open))
  for time in open.start()..open.end() {
    for slot, times in due {
      if not times.has(time) { continue }
      if queue.has(slot) or playing?.slot == slot {
        missed.push(slot)
      } else {
        queue.push_back(slot)
      }
    }

    while playing is none and queue.pop_front() is some(slot) {
      if may_start(items[slot], time) {
        playing = Frame { slot, elapsed: 0 }
      } else {
        missed.push(slot)
      }
    }

    frames.push(playing)
    if playing is some(frame) { playing = next_frame(items, frame) }
  }

  while queue.pop_front() is some(slot) { missed.push(slot) }

  Played { frames, missed }
}
