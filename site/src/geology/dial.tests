expect Dial.throw.nearest(-12_49) == -12_00
expect Dial.throw.nearest(-12_51) == -13_00
expect Dial.angle.nearest(9_999) == 15_0

test "turning a dial changes that setting, and no other" (event: Event, dial: Dial, value: Int) {
  expected = settings(event).map(setting => {
    if setting.dial == dial { at(dial, dial.nearest(value)) } else { setting }
  })

  expect settings(turned(event, dial, value)) == expected
}
