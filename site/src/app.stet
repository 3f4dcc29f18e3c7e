import site
import widgets/dialog
import widgets/toasts
import widgets/tooltips
import ./views/cliff { Cliff }
import ./views/desk { Desk }
import ./views/tray { Legend, Tray }

const config = site.Config { base: "./", wasm: ["site/src/art/raster", "site/src/game/tuner"] }

view Page() {
  <div class="game">
    <header>
      <h1>"The Seam That Vanished"</h1>
    </header>
    <main>
      <div class="plate"><Cliff/></div>
      <Desk/>
      <div class="evidence"><Legend/><Tray/></div>
    </main>
    <dialog.ConfirmDialog/>
    <toasts.ToastList/>
    <tooltips.Tooltips/>
  </div>
}
