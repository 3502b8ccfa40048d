import widgets/dialog
import widgets/tabs
import widgets/toasts
import widgets/tooltips
import ./saving
import ./views/advertisers { Advertisers }
import ./views/help { Help }
import ./views/item_editor { ItemEditor }
import ./views/plan_files { ReplaceQuestion }
import ./views/playlists { Playlists }
import ./views/preview { Preview }
import ./views/reports { Reports }
import ./views/summary { Summary }
import ./views/timeline { Timeline }
import ./views/toolbar { Toolbar }
import ./views/transport { Transport }

// Nothing is saved without first looking for another tab's work.
claim before Storage.set { saving.stored_plan.catch_up_before_editing returned true }

view Page() {
  <div class="dark" on.keydown={help.hear_key(event)}>
    <Toolbar/>
    <main class="desk">
      <div class="stage">
        <div class="monitor">
          <Preview/>
          <Summary/>
        </div>
        <Transport/>
        <Timeline/>
      </div>
      <Setup/>
      <Reports/>
    </main>
    <ItemEditor/>
    <ReplaceQuestion/>
    <Help/>
    <dialog.ConfirmDialog/>
    <toasts.ToastList/>
    <tooltips.Tooltips/>
  </div>
}

table SetupTab | label: Str {
  playlists    | "Playlists"
  advertisers  | "Advertisers and rivals"
}

view Setup() {
  var shown = SetupTab.playlists

  <aside class="setup">
    <tabs.Tabs
      id="setup"
      aria-label="Setup"
      items={SetupTab.all}
      selected={@shown}
      on.select={@shown = value}
    >
      view label(tab) { {tab.label} }
    </tabs.Tabs>
    <tabs.Panel id="setup">
      match @shown {
        :playlists => <Playlists/>
        :advertisers => <Advertisers/>
      }
    </tabs.Panel>
  </aside>
}
