// The mine that's open, and what has been done there. The address says which mine it is, and the
// rest is worked out from what's saved, so a reload or a second tab sees the same game.
import storage
import widgets/toasts
import ../game/difficulty { Difficulty }
import ../game/expedition { Ending }
import ../game/generator
import ../game/hole { Hole }
import ../game/progress { Move, Progress }
import ../game/puzzle { Career, Puzzle }
import ../game/theory { Step }
import ./address

live saved_career = storage.slot("career", Career {})
live linked = address.link.cliff
live asked = address.link.asked

pub live career = @saved_career.value
pub live current = @linked else @career.puzzle_in(@career.latest)
pub live chapter = @current.chapter
pub live seed = @current.seed
pub live mine = generator.generate(@chapter, @seed)
pub live workings = @mine.workings

live saved_games = storage.slot("games", Map<Text, Progress>())
live game_name = name_of(@current)
live game = @saved_games.value.get(@game_name) else Progress {}

// An edit to the theory leaves this as it was, and so doesn't have every core cut again.
live fieldwork = @game.fieldwork()

pub live steps = @game.steps
pub live difficulty = @game.difficulty(@mine, @asked)
pub live expedition = @fieldwork.resumed(@mine, @chapter, @asked)
pub live is_over = @expedition.ending is not none
pub live verdict = @expedition.verdict()

task keep_place {
  restart on @linked

  opened = @current
  @saved_career.change(it => it.visit(opened))
}

// This has to start before `keep_address`, which takes the request off the address.
task say_why_not_hard {
  run while not @mine.suits(@asked)

  toasts.show("This cliff can't be won as a hard game, so it has opened as a usual one.")
}

// The address always names the cliff, and says whether its game is hard, so that it can be shared.
task keep_address {
  restart on address.link, @difficulty

  address.put_right(@current, @difficulty)
}

fn name_of(saved: Puzzle) -> Text { "{saved.chapter.name} {saved.seed}" }

// Most cliffs can be played either way, so this seldom draws more than twice.
pub fn open_another_cliff(wanted: Difficulty) {
  loop {
    other = Puzzle { chapter: @chapter, seed: Random.below(1_000_000) }
    if other != @current and would_open_as(other, wanted) { return address.open(other, wanted) }
  }
}

fn would_open_as(other: Puzzle, wanted: Difficulty) -> Bool {
  fixed = @saved_games.value.get(name_of(other))?.fixed_as() else wanted
  fixed == wanted
    and (wanted == :usual or generator.generate(other.chapter, other.seed).suits(wanted))
}

// Every change to a saved game is made here, to the newest copy of it. It's false if that's
// refused.
fn play(move: Move) -> Bool {
  (name, site, played, wanted) = (@game_name, @mine, @chapter, @asked)
  @saved_games.change(
    games => games.get_or_insert(name, Progress {}).play(site, played, wanted, move)
  )
}

pub fn record_hole(hole: Hole) -> Bool { play(:drill(hole)) }

pub fn record_steps(changed: List<Step>) -> Bool { play(:revise(@steps, changed)) }

// Returns false if the miners won't dig it.
pub fn record_tunnel(plan: Ending) -> Bool {
  if not play(:dig(plan)) { return false }
  (played, stars) = (@chapter, @verdict?.stars() else 0)
  @saved_career.change(it => it.award(played, stars))
  true
}
