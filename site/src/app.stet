import site
import ./state/session
import ./views/cliff { Cliff }
import ./views/drill_panel { DrillPanel }

const config = site.Config { base: "./", wasm: ["site/src/art/raster"] }

view Page() {
  <div class="game light">
    <header>
      <h1>"The Seam That Vanished"</h1>
    </header>
    <main>
      <div class="plate"><Cliff/></div>
      <aside>
        <hgroup>
          <p class="eyebrow">"Chapter {session.chapter.number()}"</p>
          <h2>{session.chapter.title}</h2>
          <p>{session.chapter.story()}</p>
        </hgroup>
        <div class="panel"><DrillPanel/></div>
      </aside>
    </main>
  </div>
}
