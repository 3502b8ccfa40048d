// The day in lanes: all of it to scrub through, and a close-up of the showings round the playhead.
import extra/gestures
import ../document
import ../playhead
import ../rules/airtime
import ../rules/clock
import ../rules/item { Area }
import ./poster

// How many seconds the close-up shows, with the playhead in its middle.
const close_up_seconds = 180

const lanes: List<Area> = [:takeover, :main, :sidebar, :ticker]

fn tint_of(area: Area, slot: Size) -> Literal {
  poster.tint(document.plan.advertiser_of(document.today.track(area).items[slot])?.color)
}

pub view Timeline() {
  <section class="timeline" aria-label="Timeline">
    <WholeDay/>
    <CloseUp/>
    <p class="muted">
      "Drag either strip to scrub. Striped plays are interrupted, and yellow is where rivals share the screen."
    </p>
  </section>
}

view LaneNames(title: Str) {
  <div class="lanes names">
    <h2>{title}</h2>
    for area in lanes { <span>{area.label}</span> }
    <span>"Rivals"</span>
  </div>
}

view WholeDay() {
  live open = document.plan.open

  fn percent(time: F64) -> F64 {
    100.0 * (time - F64(@open.start())) / F64(@open.end() - @open.start())
  }

  <div class="strip whole-day">
    <LaneNames title="Whole day"/>
    <div class="lanes">
      <div class="ruler">
        for time in airtime.ticks(@open) {
          <span style.left="{percent(F64(time))}%">{clock.minute_text(time / 60)}</span>
        }
      </div>
      <DayLane name="takeover"><TakeoverMarks/></DayLane>
      for zone in item.zones {
        <DayLane name={zone.name}><Shares zone={zone}/></DayLane>
      }
      <DayLane name="rivals">
        <path class="marks" d={bars(document.rival_overlaps.map(it => (it.start, it.end)))}/>
      </DayLane>
      <span class="playhead" style.left="{percent(playhead.exact)}%"></span>
      <input
        type="range"
        aria-label="Scrub through the day"
        aria-valuetext={clock.time_text(playhead.time)}
        min={@open.start()}
        max={@open.end() - 1}
        value={playhead.time}
        on.input={playhead.go_to(value)}
      />
    </div>
  </div>
}

// A drawing whose x is the time of day in seconds, and whose y goes from 0 to 1.
view DayLane(name: Str, children: view()) {
  live open = document.plan.open

  <svg
    class="lane"
    data-lane={name}
    aria-hidden="true"
    preserveAspectRatio="none"
    viewBox="{@open.start()} 0 {@open.end() - @open.start()} 1"
  >
    children()
  </svg>
}

// There may be thousands of these, so they're drawn as one path.
fn bars(spans: [(clock.Second, clock.Second)]) -> Text {
  spans.map(((start, end)) => "M{start} 0H{end}V1H{start}Z").join("")
}

view TakeoverMarks() {
  track = document.today.track(:takeover)

  for slot in 0..track.items.size {
    spans = track.showings.filter(it => it.slot == slot).map(it => (it.start, it.end))
    <path class="marks" style.--tint={tint_of(:takeover, slot)} d={bars(spans)}/>
  }
}

view Shares(zone: Area) {
  for index, share in airtime.shares(document.today.track(zone), document.today.open) key index {
    width = share.to - share.from
    <rect
      x={share.from}
      width={width}
      y={F64(share.above) / F64(width)}
      height={F64(share.seconds) / F64(width)}
      style.--tint={tint_of(zone, share.slot)}
    />
  }
}

view CloseUp() {
  var pointers = gestures.Pointers.new()
  live from = playhead.time - close_up_seconds / 2
  live to = @from + close_up_seconds + 1

  fn move_by(pixels: F64, width: F64) {
    playhead.scrub_to(playhead.exact + pixels / max(width, 1.0) * F64(close_up_seconds))
  }

  <div class="strip close-up">
    <LaneNames title="Close-up"/>
    <div
      class="lanes film"
      on.pointerdown={@pointers.press(event)}
      on.pointermove={if @pointers.move(event) is some(motion) { move_by(-motion.dx, event.width) }}
      on.pointerup={if @pointers.lift(event) { move_by(event.x - event.width / 2.0, event.width) }}
      on.pointercancel={@pointers.cancel(event)}
    >
      <div class="ruler">
        for minute in max(@from / 60, 0)..=min(@to / 60, clock.minutes_a_day) {
          <span style.left="{close_up_percent(minute * 60)}%">{clock.minute_text(minute)}</span>
        }
      </div>
      for area in lanes { <Showings area={area} from={@from} to={@to}/> }
      <div class="lane" data-lane="rivals">
        for it in document.rival_overlaps.filter(it => it.end > @from and it.start < @to) key it {
          <Block start={it.start} end={it.end}></Block>
        }
      </div>
      <span class="playhead" style.left="50%"></span>
    </div>
  </div>
}

fn close_up_percent(time: Int) -> F64 {
  50.0 + 100.0 * (F64(time) - playhead.exact) / F64(close_up_seconds)
}

view Showings(area: Area, from: Int, to: Int) {
  <div class="lane" data-lane={area.name}>
    track = document.today.track(area)
    for showing in track.during(from, to) key showing.start {
      <Block
        start={showing.start}
        end={showing.end}
        class.interrupted={not track.is_complete(showing)}
        style.--tint={tint_of(area, showing.slot)}
      >
        if showing.played > 0 { "…" }
        {track.items[showing.slot].title}
      </Block>
    }
  </div>
}

view Block(start: Int, end: Int, children: view(), ...span) {
  <span
    class="block"
    style.left="{close_up_percent(start)}%"
    style.width="{100.0 * F64(end - start) / F64(close_up_seconds)}%"
    ...
  >
    children()
  </span>
}
