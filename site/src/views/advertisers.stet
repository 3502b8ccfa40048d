// The advertisers, who is whose rival, and which rivals are kept apart.
import icons { Icon }
import widgets/combobox { MultiSelect, Option }
import widgets/dialog
import widgets/menus
import widgets/toasts
import ../document
import ../rules/names { is_visibly_blank }
import ../rules/plan { Advertiser, Color }
import ./poster

pub view Advertisers() {
  <div class="advertisers" tabindex="-1">
    <p class="muted">
      "Name each advertiser's rivals, and every moment that they share the screen is listed."
      " Keep a pair apart, and each waits for the other to finish."
    </p>
    <NewAdvertiser/>
    for advertiser in document.plan.advertisers {
      <section>
        <Heading advertiser={advertiser}/>
        <Rivals advertiser={advertiser}/>
      </section>
    }
  </div>
}

view NewAdvertiser() {
  var name = ""
  live is_taken = document.plan.advertiser_named(@name) is not none
  live is_the_center = document.plan.means_the_center(@name)

  fn add() {
    typed = copy @name
    if document.change(plan => _ = plan.find_or_add_advertiser(typed)) { @name = "" }
  }

  <form on.submit={add()}>
    <div class="line">
      <input
        aria-label="New advertiser"
        placeholder="New advertiser"
        maxlength="40"
        value={edit @name}
      />
      <button disabled={@is_the_center or @is_taken}>"Add advertiser"</button>
    </div>
    if @is_the_center {
      if not is_visibly_blank(@name) {
        <small class="muted">"That name is kept for the center's own messages."</small>
      }
    } else if @is_taken {
      <small class="muted">"That name is already on the list."</small>
    }
  </form>
}

fn rename(id: Int, name: Str) {
  var is_renamed = false
  document.change(plan => is_renamed = plan.rename_advertiser(id, name))
  if not is_renamed { toasts.show("Each advertiser needs a name of its own.") }
}

action delete(advertiser: Advertiser) {
  skip if running

  seen = copy document.plan
  count = seen.items.count(item => item.advertiser == advertiser.id)
  question = "Delete {advertiser.name} and its {count.with_noun("item", "items")}?"
  is_agreed = count == 0 or await dialog.confirm(question, accept: "Delete", is_destructive: true)
  if is_agreed {
    document.change_as_agreed(seen, plan => plan.remove_advertiser(advertiser.id))
  }
}

view Heading(advertiser: Advertiser) {
  <div class="line">
    <menus.Select aria-label="Color of {advertiser.name}">
      view label() { <Swatch color={advertiser.color}/> }
      for color in Color.all {
        <menus.Option
          selected={color == advertiser.color}
          on.click={document.change(plan => plan.recolor_advertiser(advertiser.id, color))}
        >
          <Swatch color={color}/>{color.name}
        </menus.Option>
      }
    </menus.Select>
    <input
      class="name"
      aria-label="Name of {advertiser.name}"
      maxlength="40"
      value={advertiser.name}
      on.change={rename(advertiser.id, value)}
    />
    <button
      class="ghost icon"
      aria-label="Delete {advertiser.name}"
      data-tip="Delete"
      on.click={delete(advertiser)}
    >
      <Icon name={icons.trash_2}/>
    </button>
  </div>
}

view Swatch(color: Color) {
  <span class="swatch" style.background-color={poster.tint(color)}></span>
}

fn option_for(advertiser: Advertiser) -> Option {
  Option { value: "{advertiser.id}", label: advertiser.name }
}

view Rivals(advertiser: Advertiser) {
  var search = ""
  live matches = document.plan.advertisers_matching(@search).filter(it => it.id != advertiser.id)
  live rivals =
    document.plan.advertisers.filter(it => document.plan.are_rivals(advertiser.id, it.id))

  fn declare(chosen: [Option]) {
    document.change(
      plan => plan.set_rivals(advertiser.id, chosen.filter_map(it => it.value.to_int()))
    )
  }

  <MultiSelect
    aria-label="Rivals of {advertiser.name}"
    placeholder="Add a rival"
    chosen={@rivals.map(option_for)}
    options={@matches.map(option_for)}
    on.search={@search = value}
    on.change={declare(value)}
  />
  for rival in @rivals { <Setting advertiser={advertiser} rival={rival}/> }
}

view Setting(advertiser: Advertiser, rival: Advertiser) {
  <div class="line setting">
    <span>{rival.name}</span>
    <div class="segmented">
      for (words, is_kept_apart) in [("Report only", false), ("Keep apart", true)]
          key is_kept_apart {
        <button
          aria-label="{words}: {advertiser.name} and {rival.name}"
          aria-pressed={document.plan.are_kept_apart(advertiser.id, rival.id) == is_kept_apart}
          on.click={document.change(
            plan => plan.set_kept_apart(advertiser.id, rival.id, is_kept_apart)
          )}
        >
          {words}
        </button>
      }
    </div>
  </div>
}
