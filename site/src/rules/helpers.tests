import ./clock { Hours, Second, all_day }
import ./item { Area, Clip, Item, Length }
import ./track { Track }

pub fn at(time: Str) -> Second { clock.read_time(time) else panic("that isn't a time") }

pub fn hours(from: Str, to: Str) -> Hours { Hours { from: at(from) / 60, to: at(to) / 60 } }

pub fn spot(title: Str, seconds: Length, allowed: Hours = all_day, area: Area = :main) -> Item {
  Item { id: 0, area, title, clip: Clip.whole(seconds), hours: [allowed] }
}

// Writes each showing as "A 09:00:00 15s", with "+4" after it if it resumes four seconds in.
pub fn log(track: Track) -> List<Text> {
  track.showings.map(it => {
    resumed = if it.played > 0 { " +{it.played}" } else { "" }
    "{track.items[it.slot].title} {clock.time_text(it.start)} {it.seconds()}s{resumed}"
  })
}
