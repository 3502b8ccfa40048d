import icons { Icon }
import widgets/toasts
import ./views/preview { Preview }
import ./views/timeline { Timeline }
import ./views/transport { Transport }

view Page() {
  <div class="app dark">
    <header class="top row">
      <h1><Icon name={icons.layout_panel_left}/>"Split Screen"</h1>
    </header>
    <main>
      <div class="stage">
        <div class="monitor">
          <Preview/>
        </div>
        <Transport/>
        <Timeline/>
      </div>
    </main>
    <toasts.ToastList/>
  </div>
}
