// The screen as it is at the playhead.
import ../document
import ../playhead
import ../rules/item { Area }
import ./poster { Poster }

pub view Preview() {
  <section
    class="screen"
    class.with-ticker={not document.today.is_hidden(:ticker, playhead.time)}
    id="preview"
    tabindex="-1"
    aria-label="Preview"
  >
    if document.today.frame_at(:takeover, playhead.time) is not none { <Panel area={:takeover}/> }
    for zone in item.zones {
      if not document.today.is_hidden(zone, playhead.time) { <Panel area={zone}/> }
    }
  </section>
}

view Panel(area: Area) {
  live has_rival = playhead.overlaps_now.any(it => it.first.area == area or it.second.area == area)

  <div class="area at-{area.name}">
    if document.today.frame_at(area, playhead.time) is some(frame) {
      shown = document.today.track(area).items[frame.slot]
      progress = (F64(frame.elapsed) + playhead.exact - F64(playhead.time)) / F64(shown.duration())
      <Poster item={shown} advertiser={document.plan.advertiser_of(shown)} progress={progress}/>
      <span class="timecode">"clip at {shown.clip_second(frame.elapsed)}s"</span>
      <span class="progress" style.width="{100.0 * progress}%"></span>
      if @has_rival { <span class="rival"><span>"Rival"</span></span> }
    } else if document.today.is_blank_for_rivals(area, playhead.time) {
      <span class="blank">"{area.label}: blank to keep rivals apart"</span>
    } else {
      <span class="blank">"{area.label}: nothing to play"</span>
    }
  </div>
}
