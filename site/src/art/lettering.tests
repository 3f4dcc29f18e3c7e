import ../geology/places { at }

const radius = 12_00

fn lettered(labels: List<Label>, letters: List<Point>, covered: Patch) -> Lettering {
  lay_out(Wishes { scale: [], knobs: [], labels, letters }, radius, _ => covered)
}

test "a letter stays where it's wanted, and the next one there steps aside" {
  letters = lettered([], [at(100, 50), at(100, 50)], room.region()).letters
  expect letters == [at(100, 50), at(100, 74)]
}

test "where there's no room, a label is left out, and a letter stays put" {
  // Each of these covers the whole cliff.
  labels = ["first", "second"].map(text => Label { text, at: at(200, 120) })
  expect lettered(labels, [at(100, 50)], room.region())
    == Lettering { labels: [labels[0]], letters: [at(100, 50)] }
}
