// The mine that's open, and what has been done there. The address says which mine it is, and the
// rest is worked out from what's saved, so a reload or a second tab sees the same game.
import router
import storage
import widgets/toasts
import ../game/difficulty { Difficulty }
import ../game/expedition { Ending }
import ../game/generator
import ../game/hole { Hole }
import ../game/progress { Move, Progress }
import ../game/puzzle { Career, Puzzle }
import ../game/theory { Step }

live saved_career = storage.slot("career", Career {})
live linked = Puzzle.parse(router.query("chapter"), router.query("cliff"))
live asked: Difficulty = if router.query("hard") == "1" { :hard } else { :usual }

pub live career = @saved_career.value
pub live current = @linked else @career.puzzle_in(@career.latest)
pub live chapter = @current.chapter
pub live seed = @current.seed
pub live mine = generator.generate(@chapter, @seed)
pub live workings = @mine.workings

live saved_games = storage.slot("games", Map<Text, Progress>())
live game_name = name_of(@current)
live game = @saved_games.value.get(@game_name) else Progress {}

// An edit to the theory leaves this as it was, and so doesn't have every core cut again.
live fieldwork = @game.fieldwork()

pub live steps = @game.steps
pub live difficulty = @game.difficulty(@mine, @asked)
pub live expedition = @fieldwork.resumed(@mine, @chapter, @asked)
pub live is_over = @expedition.ending is not none
pub live verdict = @expedition.verdict()

task keep_place {
  restart on @linked

  opened = @current
  @saved_career.change(it => it.visit(opened))
}

// The address always names the cliff, and says whether its game is hard, so that it can be shared.
task keep_address {
  restart on router.url, @difficulty

  if not @mine.suits(@asked) {
    toasts.show("This cliff can't be won as a hard game, so it has opened as a usual one.")
  }

  is_marked_right = if @difficulty == :hard {
    router.url.ends_with("&hard=1")
  } else {
    @asked == :usual
  }

  if @linked is none or not is_marked_right { router.replace(address_of(@current, @difficulty)) }
}

pub fn address_of(wanted: Puzzle, played_as: Difficulty = :usual) -> Href {
  match played_as {
    :usual => "?chapter={wanted.chapter.name}&cliff={wanted.seed}"
    :hard => "?chapter={wanted.chapter.name}&cliff={wanted.seed}&hard=1"
  }
}

fn name_of(saved: Puzzle) -> Text { "{saved.chapter.name} {saved.seed}" }

// Most cliffs can be played either way, so this seldom draws more than twice.
pub fn open_another_cliff(wanted: Difficulty) {
  loop {
    other = Puzzle { chapter: @chapter, seed: Random.below(1_000_000) }
    if other != @current and would_open_as(other, wanted) {
      return router.push(address_of(other, played_as: wanted))
    }
  }
}

fn would_open_as(other: Puzzle, wanted: Difficulty) -> Bool {
  fixed = @saved_games.value.get(name_of(other))?.fixed_as() else wanted
  fixed == wanted
    and (wanted == :usual or generator.generate(other.chapter, other.seed).suits(wanted))
}

// Every change to a saved game is made here, to the newest copy of it. It's false if that's
// refused.
fn play(move: Move) -> Bool {
  (name, site, played, wanted) = (@game_name, @mine, @chapter, @asked)
  @saved_games.change(
    games => games.get_or_insert(name, Progress {}).play(site, played, wanted, move)
  )
}

pub fn record_hole(hole: Hole) -> Bool { play(:drill(hole)) }

pub fn record_steps(changed: List<Step>) -> Bool { play(:revise(@steps, changed)) }

// Returns false if the miners won't dig it.
pub fn record_tunnel(plan: Ending) -> Bool {
  if not play(:dig(plan)) { return false }
  (played, stars) = (@chapter, @verdict?.stars() else 0)
  @saved_career.change(it => it.award(played, stars))
  true
}
