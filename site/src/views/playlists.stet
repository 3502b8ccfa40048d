// The three zones' playlists and the takeovers, as one board that items can be dragged around.
import icons { Icon }
import extra/sortable
import ../document
import ../rules/clock
import ../rules/day
import ../rules/item { Area, Item }
import ./item_editor
import ./poster { PictureIcon }

fn drop_item(move: sortable.Move<Int>) {
  document.change(plan => plan.move_item(move.id, Area.all[move.to.list], move.before))
}

pub view Playlists() {
  live lists = Area.all.map(area => day.playlist(document.plan.items, area))
  live board =
    sortable.board(@lists, item => item.id, item => item.title, on.move: drop_item(value))

  for index, area in Area.all key area {
    <section id="playlist-{area.name}" tabindex="-1">
      <Heading area={area} items={@lists[index]}/>
      <sortable.Column board={@board} index={index} label={area.label}>
        view row(item) { <Row item={item}/> }
      </sortable.Column>
    </section>
  }
}

view Heading(area: Area, items: [Item]) {
  <header class="row">
    <h2>
      if area == :takeover { "Takeovers" } else { {area.label} }
    </h2>
    if items.is_empty() {
      <span class="muted">"Nothing here yet"</span>
    } else if area != :takeover {
      <span class="muted">"{clock.length_text(items.sum(item => item.duration()))} in all"</span>
    }
    <button
      class="ghost small end"
      aria-label="Add to {area.label}"
      on.click={item_editor.open_new(area)}
    >
      <Icon name={icons.plus}/>"Add"
    </button>
  </header>
}

view Row(item: Item) {
  <div class="item">
    <span
      class="thumb"
      style.background-color={poster.tint(document.plan.advertiser_of(item)?.color)}
    >
      <PictureIcon picture={item.picture}/>
    </span>
    <div class="about">
      <span>
        <strong>{item.title}</strong>" "<span class="muted">{document.plan.owner_name(item)}</span>
      </span>
      <small class="muted">{timing(item)}</small>
    </div>
    <button
      class="ghost icon small"
      aria-label="Edit {item.title}"
      data-tip="Edit"
      on.click={item_editor.open(item)}
    >
      <Icon name={icons.pencil}/>
    </button>
    <button
      class="ghost icon small"
      aria-label="Delete {item.title}"
      data-tip="Delete"
      on.click={document.change(plan => plan.remove_item(item.id))}
    >
      <Icon name={icons.trash_2}/>
    </button>
  </div>
}

fn timing(item: Item) -> Text {
  var text = clock.length_text(item.duration())
  if item.duration() < item.clip.length { text += " of {clock.length_text(item.clip.length)}" }
  if item.area == :takeover {
    text += if item.takeover.repeat is some(minutes) {
      " every {clock.length_text(minutes * 60)}"
    } else {
      " once"
    }
  }

  "{text} · {item.hours_label()}"
}
