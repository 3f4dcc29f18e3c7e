// Stretches of equal values in a list, such as the beds in a core.
pub data Run<T> { value: T, start: Size, size: Size }

pub fn of<T: Equal + Copy>(values: [T]) -> List<Run<T>> {
  var found = List<Run<T>>()
  for start, value in values {
    if start > 0 and values[start - 1] == value {
      found[found.size - 1].size += 1
    } else {
      found.push(Run { value, start, size: 1 })
    }
  }

  found
}

test "runs cover the list in order, and neighbors differ" (values: List<Bool>) {
  found = of(values)
  expect found.flat_map(run => List.filled(run.size, run.value)) == values
  for i in 1..found.size {
    expect found[i].value != found[i - 1].value
    expect found[i].start == found[i - 1].start + found[i - 1].size
  }
}
