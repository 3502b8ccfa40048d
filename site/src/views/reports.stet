// The day's reports, each in a table.
import browser
import icons { Icon }
import extra/data_table { DataTable, column }
import widgets/tabs
import ../document
import ../playhead
import ../rules/clock
import ../rules/report { Credit }
import ./poster

pub table Report | label: Str {
  overlaps       | "Rival overlaps"
  plays          | "Play report"
  pairs          | "Shown together"
}

var shown = Report.overlaps

pub fn show(wanted: Report) {
  @shown = wanted
  Window.focus("report-section")
  Window.scroll_to("report-section")
}

pub view Reports() {
  <section class="reports" id="report-section" tabindex="-1">
    <tabs.Tabs
      id="reports"
      aria-label="Reports"
      items={Report.all}
      selected={@shown}
      on.select={@shown = value}
    >
      view label(tab) { {tab.label} }
    </tabs.Tabs>
    <tabs.Panel id="reports">
      match @shown {
        :overlaps => <Overlaps/>
        :plays => <Plays/>
        :pairs => <Pairs/>
      }
    </tabs.Panel>
  </section>
}

view Plays() {
  live rows = report.plays(document.today, document.plan)
  live columns = [
    column("item.title", "Item", cell_class: "wrap"),
    column("item.advertiser", "Advertiser", filter: true, cell_class: "wrap"),
    column("item.area", "Shown in", filter: true),
    column("complete", "Complete"),
    column("interrupted", "Interrupted"),
    column("seconds", "Time on screen", searchable: false),
    column("held_back", "Held back", searchable: false),
  ]
  live table = data_table.table(@rows, row => "{row.id}", @columns)

  <p class="muted">
    "A play is complete only if it runs from start to end without a break. One that's paused or cut short counts once, as interrupted."
    " An item is held back each time that it starts to wait for a rival."
  </p>
  <DataTable table={@table} label="Plays" empty="Add an item to a playlist to see its plays.">
    view buttons() {
      <Download
        on.click={Files.download(File([report.plays_sheet(@table.matching_rows())], "plays.csv"))}
      />
    }
    view cell(row, field) {
      match field {
        "item.title" => <Title item={row.item}/>
        "complete" => "{row.complete.with_commas()}"
        "interrupted" => "{row.interrupted.with_commas()}"
        "held_back" => "{row.held_back.with_commas()}"
        "seconds" => "{clock.length_text(row.seconds)}"
        else => "{@table.cell_text(row, field)}"
      }
    }
  </DataTable>
}

view Overlaps() {
  live rows = report.overlap_rows(document.rival_overlaps, document.today, document.plan)
  live columns = [
    column("first.advertiser", "Advertiser", cell_class: "wrap", also_shows: [
      "first.title", "first.area",
    ]),
    column("second.advertiser", "Rival", cell_class: "wrap", also_shows: [
      "second.title", "second.area",
    ]),
    column("start", "From", searchable: false),
    column("end", "Until", searchable: false),
    column("seconds", "Length", searchable: false),
  ]
  live table =
    data_table.table(@rows, row => "{row.start} {row.first.area} {row.second.area}", @columns)

  <p class="muted">
    "Every time that rivals share the screen. Choose a time to see it in the preview."
  </p>
  <DataTable table={@table} label="Overlaps" empty="No rivals share the screen all day.">
    view buttons() {
      <Download
        on.click={Files.download(
          File([report.overlaps_sheet(@table.matching_rows())], "overlaps.csv")
        )}
      />
    }
    view cell(row, field) {
      match field {
        "first.advertiser" => <Party item={row.first}/>
        "second.advertiser" => <Party item={row.second}/>
        "start" => <TimeLink time={row.start}/>
        "end" => "{clock.time_text(row.end)}"
        else => "{clock.length_text(row.seconds)}"
      }
    }
  </DataTable>
}

view Pairs() {
  live rows = report.pair_rows(document.today, document.plan)
  live columns = [
    column("first.title", "Item", cell_class: "wrap", also_shows: ["first.advertiser"]),
    column("second.title", "Shown with", cell_class: "wrap", also_shows: ["second.advertiser"]),
    column("start", "First at", searchable: false),
    column("count", "Times", searchable: false),
    column("seconds", "Time together", searchable: false),
  ]
  live table =
    data_table.table(@rows, row => "{row.start} {row.first.area} {row.second.area}", @columns)

  <p class="muted">
    "Any two messages that ever share the screen, so that you can spot an awkward pair before a shopper does."
  </p>
  <DataTable table={@table} label="Pairs" empty="No two items share the screen.">
    view cell(row, field) {
      match field {
        "first.title" => <Title item={row.first}/>
        "second.title" => {
          <Title item={row.second}/>
          if row.are_rivals { " " <span class="badge warning">"Rival"</span> }
        }
        "start" => <TimeLink time={row.start}/>
        "count" => "{row.count.with_commas()}"
        else => "{clock.length_text(row.seconds)}"
      }
    }
  </DataTable>
}

view Download(...button) {<button ...><Icon name={icons.download}/>"Download CSV"</button>}

view TimeLink(time: Int) {
  <button
    class="link"
    on.click={
      playhead.go_to(time)
      Window.focus("preview")
      Window.scroll_into_view("preview")
    }
  >
    {clock.time_text(time)}
  </button>
}

view Title(item: Credit) {
  <span class="swatch" style.background-color={poster.tint(item.color)}></span>{item.title}
}

view Party(item: Credit) {
  <span>
    <span class="swatch" style.background-color={poster.tint(item.color)}></span>
    "{item.advertiser} "<span class="muted">"{item.title} · {item.area}"</span>
  </span>
}
