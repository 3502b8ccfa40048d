import ./helpers { Sketch, hours, sale, short_day, sketched, spot }

// Advertiser 1 is a rival of 2 and of 4, who aren't rivals of each other.
fn feud() -> Plan {
  var plan = Plan()
  for id in 1..=4 { _ = plan.find_or_add_advertiser("Shop {id}") }
  plan.set_rivals(1, [2, 4])
  plan
}

fn ad(advertiser: Int, zone: Area, seconds: item.Length) -> Item {
  spot("Ad {advertiser}", seconds, area: zone, owner: advertiser)
}

test "only rivals are listed, in order, and a second with two overlaps counts once" {
  items = [
    ad(4, :main, 20), ad(3, :main, 40), ad(3, :sidebar, 5), ad(2, :sidebar, 55), ad(3, :ticker, 10),
    ad(1, :ticker, 45),
  ]
  found = of_rivals(Day(items, hours("0", "0:01")), feud())
  expect found.map(it => "{it.first.area.name} {it.second.area.name} {it.start}-{it.end}")
    == ["main ticker 10-20", "sidebar ticker 10-55"]
  expect total_seconds(found) == 45
}

test "rivals that only hand over to each other don't overlap" {
  items = [ad(4, :main, 10), ad(1, :main, 10), ad(4, :ticker, 10), ad(1, :ticker, 10)]
  expect of_rivals(Day(items, hours("9", "10")), feud()).is_empty()
}

test "a takeover overlaps a rival in the ticker only if it keeps that playing" {
  is_kept = each(false, true)
  above = sale(if is_kept { :keep_playing } else { :pause }, owner: 1)
  found = of_rivals(Day([ad(2, :main, 50), ad(2, :ticker, 40), above], hours("9", "9:02")), feud())
  expect found
      .map(
        it => "{it.first.area.name} {it.second.area.name} {clock.time_text(it.start)} {it.seconds()}s"
      )
      .join(", ")
    == if is_kept { "ticker takeover 09:01:00 20s, ticker takeover 09:01:20 10s" } else { "" }
}

test "each second that rivals share is listed exactly once" (sketches: List<Sketch>) {
  day = Day(sketched(sketches), short_day)
  found = of_rivals(day, feud())
  var seconds = 0
  for time in short_day.start()..short_day.end() {
    on_screen = Area.all.filter_map(
      zone => day.track(zone).items[(try day.frame_at(zone, time)).slot].advertiser
    )
    pairs = on_screen.count(id => id == 1) * on_screen.count(id => id is 2 | 4)
    expect found.count(it => it.covers(time)) == pairs
    if pairs > 0 { seconds += 1 }
  }

  expect total_seconds(found) == seconds
}
