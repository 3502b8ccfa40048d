// The day's verdict, beside the preview.
import icons { Icon }
import ../document
import ../playhead
import ../rules/clock
import ../rules/overlaps { Pair }
import ../rules/report
import ../rules/warnings
import ./reports

pub view Summary() {
  live cautions = warnings.about(document.today)

  <section class="summary" aria-label="The day's checks">
    <div class="headlines">
      <Verdict/>
      if not document.rival_overlaps.is_empty() { <KeepAllApart/> }
      if not @cautions.is_empty() { <WarningCount count={@cautions.size}/> }
    </div>
    <div class="findings">
      <ul>
        for pair in overlaps.by_pair(document.rival_overlaps) key pair {
          <li><RivalPair pair={pair}/></li>
        }
      </ul>
      <ul id="warnings" aria-label="Warnings" tabindex="-1" hidden={@cautions.is_empty()}>
        for index, warning in @cautions key index {
          <li class="caution"><Icon name={icons.info}/>{warning}</li>
        }
      </ul>
    </div>
    <PlayTotals/>
  </section>
}

view Verdict() {
  live count = document.rival_overlaps.size

  <button
    id="verdict"
    class="plain tile verdict"
    class.clear={@count == 0}
    on.click={reports.show(:overlaps)}
  >
    if @count == 0 {
      <strong><Icon name={icons.circle_check}/>"No rival overlaps"</strong>
      <span>"Rivals never share the screen."</span>
    } else {
      together = clock.length_text(overlaps.total_seconds(document.rival_overlaps))
      <strong>
        <Icon name={icons.triangle_alert}/>{@count.with_noun("rival overlap", "rival overlaps")}
      </strong>
      <span>"Rivals share the screen for {together}."</span>
    }
  </button>
}

// This disappears once it has ended the overlaps, so it hands the focus to the verdict.
view KeepAllApart() {
  <button
    class="small"
    on.click={if document.change(plan => plan.keep_all_rivals_apart()) { Window.focus("verdict") }}
  >
    "Keep all rivals apart"
  </button>
}

// The warnings themselves come after the pairs, where they may be scrolled out of sight.
view WarningCount(count: Int) {
  <button
    class="plain tile warning-count"
    on.click={
      Window.scroll_into_view("warnings")
      Window.focus("warnings")
    }
  >
    <Icon name={icons.info}/><b>{count.with_noun("warning", "warnings")}</b>
    <Icon name={icons.chevron_down}/>
  </button>
}

view RivalPair(pair: Pair) {
  (first, second) = (pair.first.item(document.today), pair.second.item(document.today))

  <button class="plain tile pair" on.click={playhead.go_to(pair.start)}>
    <b>"{first.title} + {second.title}"</b>
    <span>
      "{pair.count.with_noun("time", "times")}, {clock.time_text(pair.start)}–{clock.time_text(pair.end)}"
    </span>
    <Icon name={icons.chevron_right}/>
  </button>
}

view PlayTotals() {
  live rows = report.plays(document.today, document.plan)

  <div class="totals">
    <Total count={@rows.sum(row => row.complete)} label="Complete plays"/>
    <Total count={@rows.sum(row => row.interrupted)} label="Interrupted"/>
  </div>
}

view Total(count: Int, label: Str) {
  <button class="plain tile" on.click={reports.show(:plays)}>
    <strong>{count.with_commas()}</strong>
    <span>{label}</span>
  </button>
}
