// Which cliff is being played. That's all that a link needs, since a seed always gives one mine.
import json { Json }
import ./chapter { Chapter, Seed }

pub data Puzzle { chapter: Chapter, seed: Seed }

// A link with a chapter but no proper cliff gets the chapter's first.
pub fn Puzzle.parse(chapter_name: Str?, cliff: Str?) -> Puzzle? {
  named = try Chapter.from_name(try chapter_name)
  Puzzle { chapter: named, seed: Seed.of(cliff?.to_int() else -1) else named.first_seed }
}

// What's remembered from one cliff to the next.
pub data Career {
  latest: Chapter = :wall,
  seeds: Map<Chapter, Seed> = Map(),
  best_stars: Map<Chapter, Stars> = Map(),
}

pub type Stars = Int where 0 <= it <= 3

pub Career is Json

// The cliff that was last open in a chapter.
pub fn Career.puzzle_in(self, wanted: Chapter) -> Puzzle {
  Puzzle { chapter: wanted, seed: @seeds.get(wanted) else wanted.first_seed }
}

pub fn Career.visit(edit self, puzzle: Puzzle) {
  @latest = puzzle.chapter
  @seeds[puzzle.chapter] = puzzle.seed
}

pub fn Career.stars_in(self, wanted: Chapter) -> Stars { @best_stars.get(wanted) else 0 }

pub fn Career.award(edit self, played: Chapter, stars: Stars) {
  claim @stars_in(played) == max(old @stars_in(played), stars)
  claim every other: Chapter { other == played or @stars_in(other) == old @stars_in(other) }

  @best_stars[played] = max(@stars_in(played), stars)
}

expect Puzzle.parse("gap", "77") == Puzzle { chapter: :gap, seed: 77 }
expect Puzzle.parse("gap", "1000000") == Puzzle { chapter: :gap, seed: 2 }
expect Puzzle.parse("gap", none) == Puzzle { chapter: :gap, seed: 2 }
expect Puzzle.parse("moon", "77") is none
