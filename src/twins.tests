import colors

test "a twin comes right after its lamp, with left and right swapped, and has no number" {
  pink = colors.rgb(255, 200, 200)
  left = Lamp { at: [-0.4, 0.1, 0.2], aim: [0.3, -0.5, 0.6], lumens: 7, beam: 30, filter: pink }
  right = Lamp { ..left, at: [0.4, 0.1, 0.2], aim: [-0.3, -0.5, 0.6] }
  top = Lamp { at: [0.1, 1, 0], lumens: 1 }
  lamps: List<Lamp> = [Lamp { ..left, mirror: true }, top, Lamp { ..right, mirror: true }]
  expect with_twins(lamps).map(shining => shining.lamp) == [left, right, top, right, left]
  expect with_twins([]).is_empty()
  expect with_twins(lamps).map(shining => shining.label())
    == ["lamps[0]", "the twin of lamps[0]", "lamps[1]", "lamps[2]", "the twin of lamps[2]"]
}
