// The parts of the item editor's form.
import icons { Icon }
import widgets/combobox
import widgets/range_slider { Range }
import ../document
import ../rules/clock
import ../rules/item { Area, Clip, Picture }
import ../rules/item_draft { ItemDraft, TypedHours }
import ../rules/plan { house_name }
import ./poster { PictureIcon }

pub view MessageFields(edit draft: ItemDraft) {
  live names = document.plan.advertisers_matching(@draft.advertiser).map(it => it.name)

  <div class="side-by-side">
    <label>"Title" <input autofocus maxlength="40" value={edit @draft.title}/></label>
    <label>"Second line" <input maxlength="60" value={edit @draft.detail}/></label>
  </div>
  <div class="side-by-side">
    <label>
      "Advertiser"
      <combobox.Combobox
        aria-label="Advertiser"
        placeholder={house_name}
        maxlength="40"
        text={@draft.advertiser}
        options={@names}
        no_options=""
        on.input={@draft.advertiser = value}
        on.pick={@draft.advertiser = value}
      >
        view row(name) { {name} }
      </combobox.Combobox>
      if not document.plan.means_the_center(@draft.advertiser)
          and document.plan.advertiser_named(@draft.advertiser) is none {
        <small>"New, with no rivals yet"</small>
      }
    </label>
    <label>
      "Shown in"
      <select value={edit @draft.area}>
        for area in Area.all { <option value={area.name}>{area.label}</option> }
      </select>
    </label>
  </div>
  <div class="pictures" role="group" aria-label="Picture">
    for picture in Picture.all {
      <button
        type="button"
        class="ghost icon"
        aria-label={picture.name}
        aria-pressed={picture == @draft.picture}
        on.click={@draft.picture = picture}
      >
        <PictureIcon picture={picture}/>
      </button>
    }
  </div>
}

pub view TrimFields(edit draft: ItemDraft) {
  live clip: Clip? = some(@draft.clip()) catch _ { none }

  <fieldset>
    <legend>"Trim, in seconds"</legend>
    <div class="side-by-side">
      <label>"Clip length" <input inputmode="numeric" value={edit @draft.length}/></label>
      <label>
        "Cut from start" <input inputmode="numeric" value={edit @draft.cut_from_start}/>
      </label>
      <label>"Cut from end" <input inputmode="numeric" value={edit @draft.cut_from_end}/></label>
    </div>
    if @clip is some(clip) {
      <TrimSlider
        clip={clip}
        on.trim={
          @draft.cut_from_start = "{value.low}"
          @draft.cut_from_end = "{clip.length - value.high}"
        }
      />
      <small class="muted">"Each play lasts {clock.length_text(clip.to - clip.from)}."</small>
    }
  </fieldset>
}

view TrimSlider(clip: Clip, on.trim: Range) {
  live typed = Range { low: clip.from, high: clip.to }
  var kept = @typed

  task follow_fields {
    restart on @typed

    @kept = @typed
  }

  // The thumbs can't meet, since that would leave nothing to play.
  <range_slider.Slider
    aria-label="The part that plays"
    low_label="Starts at"
    high_label="Ends at"
    max={clip.length}
    value={edit @kept}
    on.input={if @kept.low < @kept.high { on.trim(@kept) } else { @kept = @typed }}
  />
}

pub view HoursFields(edit draft: ItemDraft) {
  <fieldset>
    <legend>"Allowed hours"</legend>
    <label><input type="checkbox" role="switch" checked={edit @draft.is_all_day}/>"All day"</label>
    if not @draft.is_all_day { <HoursList draft={edit @draft}/> }
  </fieldset>
}

view HoursList(edit draft: ItemDraft) {
  for index in 0..@draft.hours.size {
    <div class="hours">
      <input
        aria-label="Hours {index + 1} from"
        placeholder="09:00"
        value={edit @draft.hours[index].from}
      />
      "to"
      <input
        aria-label="Hours {index + 1} to"
        placeholder="17:30"
        value={edit @draft.hours[index].to}
      />
      // The next hours take over this button, so Stet can't tell that a double click was a slip.
      <button
        type="button"
        class="ghost icon"
        aria-label="Remove hours {index + 1}"
        on.click={if event.click_count <= 1 { _ = @draft.hours.remove(index) }}
      >
        <Icon name={icons.x}/>
      </button>
    </div>
  }
  <div class="row">
    <button
      type="button"
      class="small"
      on.click={@draft.hours.push(TypedHours { from: "", to: "" })}
    >
      <Icon name={icons.plus}/>"Add hours"
    </button>
    if @draft.hours.is_empty() {
      <small class="muted">"With no hours, it never plays."</small>
    }
  </div>
}

pub view TakeoverFields(edit draft: ItemDraft) {
  <fieldset>
    <legend>"Takeover"</legend>
    <label class="repeat">
      "Minutes between repeats"
      <input inputmode="numeric" placeholder="Play once" value={edit @draft.repeat}/>
    </label>
    <small class="muted">"It's first due when its hours begin. The zones beneath it:"</small>
    for zone in item.zones {
      <div class="row">
        {zone.label}
        <div class="segmented end">
          for effect in item.effects_for(zone) {
            <button
              type="button"
              aria-label="{effect.label} {zone.label}"
              aria-pressed={@draft.takeover.effect_on(zone) == effect}
              on.click={@draft.takeover.set_effect(zone, effect)}
            >
              {effect.label}
            </button>
          }
        </div>
      </div>
    }
  </fieldset>
}
