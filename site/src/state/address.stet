// The page's address, which names a cliff and asks for a kind of game.
import router
import ../game/difficulty { Difficulty }
import ../game/puzzle { Puzzle }

// `hard=1` asks for a hard game wherever it stands, but a hard game's own address ends in it.
pub data Link { cliff: Puzzle?, asked: Difficulty, ends_in_hard: Bool }

pub live link = Link {
  cliff: Puzzle.parse(router.query("chapter"), router.query("cliff")),
  asked: if router.query("hard") == "1" { :hard } else { :usual },
  ends_in_hard: router.url.ends_with("&hard=1"),
}

pub fn of(wanted: Puzzle, played_as: Difficulty = :usual) -> Href {
  match played_as {
    :usual => "?chapter={wanted.chapter.name}&cliff={wanted.seed}"
    :hard => "?chapter={wanted.chapter.name}&cliff={wanted.seed}&hard=1"
  }
}

pub fn open(wanted: Puzzle, played_as: Difficulty) { router.push(of(wanted, played_as: played_as)) }

// An address that already names a cliff and this kind of game is left alone, whatever else it has.
pub fn put_right(shown: Puzzle, played_as: Difficulty) {
  is_marked_right = if played_as == :hard { @link.ends_in_hard } else { @link.asked == :usual }
  if @link.cliff is none or not is_marked_right { router.replace(of(shown, played_as: played_as)) }
}
