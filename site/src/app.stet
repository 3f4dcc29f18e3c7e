import site
import widgets/dialog
import widgets/toasts
import widgets/tooltips
import ./views/cliff { Cliff }
import ./views/desk { Desk }
import ./views/help { Help }
import ./views/log_sheet { LogSheet }
import ./views/masthead { Masthead }
import ./views/sight
import ./views/tray { Legend, Tray }

const config = site.Config { base: "./", wasm: ["site/src/art/raster", "site/src/game/tuner"] }

view Page() {
  <div class="game" on.keydown={help.hear(event)}>
    <Masthead/>
    <main on.mount={sight.watch_focus()}>
      <div class="plate"><Cliff/></div>
      <Desk/>
      <div class="evidence"><LogSheet/><Legend/><Tray/></div>
    </main>
    <Help/>
    <dialog.ConfirmDialog/>
    <toasts.ToastList/>
    <tooltips.Tooltips/>
  </div>
}
