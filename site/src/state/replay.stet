// Playing a history on the cliff, once the game is over.
import ../game/film { Frame }
import ../geology/event { Event }
import ./motion
import ./session

pub type Telling = real | theory

pub var playing: Telling? = none
pub var frame: Frame? = none

task start_afresh {
  restart on session.current

  stop()
}

pub action play(telling: Telling, events: List<Event>) {
  restart if running

  @playing = telling
  for step in 0..=events.size + 1 {
    await motion.animate(1500ms, fraction => @frame = Frame { events, step, fraction })
    await sleep(800ms)
  }

  clear()
}

pub fn stop() {
  play.stop()
  clear()
}

fn clear() {
  @playing = none
  @frame = none
}
