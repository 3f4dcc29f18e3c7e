import site
import widgets/tabs
import widgets/toasts
import widgets/tooltips
import ./state/session
import ./state/stage { Stage }
import ./views/cliff { Cliff }
import ./views/drill_panel { DrillPanel }
import ./views/theory_panel { TheoryPanel }
import ./views/tray { Legend, Tray }

const config = site.Config { base: "./", wasm: ["site/src/art/raster", "site/src/game/tuner"] }

view Page() {
  <div class="game">
    <header>
      <h1>"The Seam That Vanished"</h1>
    </header>
    <main>
      <div class="plate"><Cliff/></div>
      <aside>
        <hgroup>
          <p class="eyebrow">"Chapter {session.chapter.number()}"</p>
          <h2>{session.chapter.title}</h2>
          <p>{session.chapter.story()}</p>
        </hgroup>
        <tabs.Tabs
          id="stages"
          aria-label="Stages"
          items={Stage.all}
          selected={stage.current}
          on.select={stage.go_to(value)}
        >
          view label(tab) { {tab.title} }
        </tabs.Tabs>
        <tabs.Panel id="stages" class="panel">
          match stage.current {
            :drill => <DrillPanel/>
            :explain => <TheoryPanel/>
          }
        </tabs.Panel>
      </aside>
      <div class="evidence"><Legend/><Tray/></div>
    </main>
    <toasts.ToastList/>
    <tooltips.Tooltips/>
  </div>
}
