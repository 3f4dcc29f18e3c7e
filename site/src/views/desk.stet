// The panel beside the cliff, which follows the game from the first borehole to the verdict.
import widgets/tabs
import ../state/session
import ../state/stage { Stage }
import ../state/tunneling
import ./drill_panel { DrillPanel }
import ./theory_panel { TheoryPanel }
import ./tunnel_panel { TunnelPanel }
import ./verdict_panel { VerdictPanel }

pub view Desk() {
  <aside>
    <hgroup>
      <p class="eyebrow">
        "Chapter {session.chapter.number()} · Cliff {session.seed}"
        if session.difficulty == :hard { " · Hard" }
      </p>
      <h2>{session.chapter.title}</h2>
      if session.verdict is none { <p>{session.chapter.story()}</p> }
    </hgroup>
    match session.verdict {
      none => <Stages/>
      some(verdict) if tunneling.is_revealed => <div class="panel">
        <VerdictPanel verdict={verdict}/>
      </div>
      some(_) => <p class="panel" role="status">"The miners are digging…"</p>
    }
  </aside>
}

view Stages() {
  <tabs.Tabs
    id="stages"
    aria-label="Stages"
    items={Stage.all}
    selected={stage.current}
    on.select={stage.go_to(value)}
  >
    view label(tab) { {tab.title} }
  </tabs.Tabs>
  <tabs.Panel id="stages" class="panel">
    match stage.current {
      :drill => <DrillPanel/>
      :explain => <TheoryPanel/>
      :tunnel => <TunnelPanel/>
    }
  </tabs.Panel>
}
