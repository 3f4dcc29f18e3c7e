import browser
import icons { Icon }
import ../game/core { close_enough, percent }
import ../game/expedition { Verdict }
import ../geology/dial { kind_of }
import ../geology/event { Event }
import ../geology/point { cliff_width, meter }
import ../state/address
import ../state/notebook
import ../state/replay { Telling }
import ../state/session
import ../state/tunneling
import ./details { Details }
import ./glyph { Glyph }
import ./slider { Slider }

pub view VerdictPanel(verdict: Verdict) {
  // After a reload or Back, the page is first scrolled to where it was left.
  task come_into_sight {
    restart on session.current

    _ = await Window.next_frame()
    document.element("div.verdict").scroll_into_view(block: :nearest)
  }

  <div class="verdict">
    <h3 class="outcome" tabindex="-1" autofocus>{headline(verdict)}</h3>
    <ul class="stars">
      <Star is_earned={verdict.has_struck}>
        if verdict.has_struck {
          "The tunnel struck the seam."
        } else {
          "The tunnel missed the seam."
        }
      </Star>
      <Star is_earned={verdict.explains_cores()}>
        "Your theory matched {verdict.cores_matched} of {verdict.core_count} cores."
      </Star>
      <Star is_earned={verdict.explains_cliff()}>
        "It had {percent(verdict.likeness)}% of the cliff right"
        if verdict.explains_cliff() { "." } else { ", and needed {percent(close_enough)}%." }
      </Star>
    </ul>
  </div>
  <div class="onward">
    if session.chapter.next() is some(next) {
      <a class="button primary" href={address.of(session.career.puzzle_in(next))}>"Next chapter"</a>
    }
    <button on.click={session.open_another_cliff(session.difficulty)}>"Another like this"</button>
  </div>
  <Slider
    label="Compare"
    reading="or drag across the cliff"
    amount={tunneling.curtain_x}
    low={0}
    high={cliff_width}
    step={meter}
    on.slide={tunneling.draw_curtain(value)}
  />
  <Story telling={:real} title="What really happened" events={session.mine.events}/>
  <Story telling={:theory} title="What you thought" events={notebook.events}/>
}

fn headline(verdict: Verdict) -> Str {
  if verdict.stars() == 3 { return "Gold, just where you said!" }
  if verdict.has_struck { "Gold! But the cliff kept a secret." } else { "Nothing but bare rock." }
}

view Star(is_earned: Bool, children: view()) {
  <li class.earned={is_earned}>
    <span role="img" aria-label={if is_earned { "Star" } else { "No star" }}>
      <Icon name={icons.star}/>
    </span>
    <span>children()</span>
  </li>
}

view Story(telling: Telling, title: Str, events: List<Event>) {
  live is_playing = replay.playing == telling

  <div class="story" role="group" aria-label={title}>
    <header>
      <p class="eyebrow">{title}</p>
      <button
        class="small"
        on.click={if @is_playing { replay.stop() } else { replay.play(telling, events) }}
      >
        <Icon name={if @is_playing { icons.square } else { icons.play }}/>
        if @is_playing { "Stop" } else { "Replay" }
      </button>
    </header>
    if events.is_empty() { <p class="hint">"Nothing at all."</p> }
    <ol>
      for i, happening in events key i {
        <li class.playing={@is_playing and replay.frame?.step == i + 1}>
          <Glyph kind={kind_of(happening)}/>
          <span><b>{kind_of(happening).title}</b>" "<Details happening={happening}/></span>
        </li>
      }
    </ol>
  </div>
}
