// The day's verdict, beside the preview.
import icons { Icon }
import ../document
import ../playhead
import ../rules/clock
import ../rules/overlaps { Pair }
import ../rules/report
import ../rules/warnings
import ./reports

pub view Summary() {
  <section class="summary" aria-label="The day's checks">
    <Verdict/>
    <ul>
      for pair in overlaps.by_pair(document.rival_overlaps) key pair {
        <li><RivalPair pair={pair}/></li>
      }
      for index, warning in warnings.about(document.today) key index {
        <li class="caution"><Icon name={icons.info}/>{warning}</li>
      }
    </ul>
    <PlayTotals/>
  </section>
}

view Verdict() {
  live count = document.rival_overlaps.size

  <button class="plain tile verdict" class.clear={@count == 0} on.click={reports.show(:overlaps)}>
    if @count == 0 {
      <strong><Icon name={icons.circle_check}/>"No rival overlaps"</strong>
      <span>"Rivals never share the screen."</span>
    } else {
      together = clock.length_text(overlaps.total_seconds(document.rival_overlaps))
      <strong>
        <Icon name={icons.triangle_alert}/>{@count.with_noun("rival overlap", "rival overlaps")}
      </strong>
      <span>"Rivals share the screen for {together}."</span>
    }
  </button>
}

view RivalPair(pair: Pair) {
  (first, second) = (pair.first.item(document.today), pair.second.item(document.today))

  <button class="plain tile pair" on.click={playhead.go_to(pair.start)}>
    <b>"{first.title} + {second.title}"</b>
    <span>
      "{pair.count.with_noun("time", "times")}, {clock.time_text(pair.start)}–{clock.time_text(pair.end)}"
    </span>
    <Icon name={icons.chevron_right}/>
  </button>
}

view PlayTotals() {
  live rows = report.plays(document.today, document.plan)

  <div class="totals">
    <Total count={@rows.sum(row => row.complete)} label="Complete plays"/>
    <Total count={@rows.sum(row => row.interrupted)} label="Interrupted"/>
  </div>
}

view Total(count: Int, label: Str) {
  <button class="plain tile" on.click={reports.show(:plays)}>
    <strong>{count.with_commas()}</strong>
    <span>{label}</span>
  </button>
}
