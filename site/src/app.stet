import widgets/toasts
import widgets/tooltips
import ./views/item_editor { ItemEditor }
import ./views/playlists { Playlists }
import ./views/preview { Preview }
import ./views/timeline { Timeline }
import ./views/toolbar { Toolbar }
import ./views/transport { Transport }

view Page() {
  <div class="app dark">
    <Toolbar/>
    <main class="desk">
      <div class="stage">
        <div class="monitor">
          <Preview/>
        </div>
        <Transport/>
        <Timeline/>
      </div>
      <aside class="setup"><Playlists/></aside>
    </main>
    <ItemEditor/>
    <toasts.ToastList/>
    <tooltips.Tooltips/>
  </div>
}
