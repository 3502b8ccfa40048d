// The moment that's being previewed.
import ./document

pub const speeds: List<Int> = [1, 10, 60]

// The page opens on the first problem, if there is one.
var wanted = F64(document.rival_overlaps.first()?.start else 0)

pub var is_playing = false
pub var speed = 1

live first_second = F64(document.plan.open.start())
live last_second = F64(document.plan.open.end() - 1)

// This has fractions of a second, so that playing is smooth. It stays within the screen's hours
// even when those change.
pub live exact = @wanted.clamp(@first_second, @last_second)
pub live time = @exact.floor().to_int() else panic("the playhead is a number")

pub live overlaps_now = document.rival_overlaps.filter(it => it.covers(@time))
pub live previous_overlap = document.rival_overlaps.last_where(it => it.start < @time)?.start
pub live next_overlap = document.rival_overlaps.first_where(it => it.start > @time)?.start

pub fn go_to(time: Int) { scrub_to(F64(time)) }

pub fn scrub_to(time: F64) {
  @is_playing = false
  @wanted = time.clamp(@first_second, @last_second)
}

pub fn set_speed(times: Int) { @speed = times }

pub fn play_or_pause() {
  if not @is_playing and @exact >= @last_second { @wanted = @first_second }
  @is_playing = not @is_playing
}

task play {
  run while @is_playing

  var last_frame = await Window.next_frame()
  while @exact < @last_second {
    now = await Window.next_frame()

    // A hidden tab gets no frames, and shouldn't jump ahead when it comes back.
    @wanted = @exact + min(now - last_frame, 250.0) / 1000.0 * F64(@speed)
    last_frame = now
  }

  @is_playing = false
}
