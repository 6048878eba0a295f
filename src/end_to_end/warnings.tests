// The warning for a lamp that would be in the picture.
import server/scenarios
import ../main { expect_scores }
import ./plans { fish_at_night }

test "a lamp in front of the subject or behind it is warned of, and can still win" with scenarios {
  arrangements = """
    \{ "name": "Two arms", "lamps": [\{ "at": [-0.5, 0.2, 0], "lumens": 2000, "mirror": true }] },
    \{ "name": "In front", "lamps": [\{ "at": [0, 0, 0.7], "lumens": 2000 }] },
    \{ "name": "Backlit", "lamps": [
      \{ "at": [-0.5, 0.2, 0], "lumens": 2000 },
      \{ "at": [0, 0, 1.5], "lumens": 500 }
    ] }
    """

  expected = """
    Arrangement  Contrast  Color kept   Haze
    Two arms         75.9       80.2%  20.1%
    In front         92.8       89.9%   9.3%
    Backlit          59.4       78.6%  21.0%

    Warning: lamps[0] of "In front" would be in the picture.
    Warning: lamps[1] of "Backlit" would be in the picture.

    Recommended: In front (contrast 92.8)

    """

  expect_scores(fish_at_night.plan(arrangements), expected)
}

test "a lamp within 5 cm of the picture is warned of, even unlit, and a pair once" with scenarios {
  arrangements = """
    \{ "name": "Just clear", "lamps": [
      \{ "at": [-0.15, 0, 0.4], "lumens": 2000 },
      \{ "at": [0, 0.15, 0.6], "lumens": 2000 },
      \{ "at": [0, 0.02, 0], "lumens": 2000 }
    ] },
    \{ "name": "Just in", "lamps": [
      \{ "at": [-0.14, 0, 0.4], "lumens": 2000, "mirror": true },
      \{ "at": [0.5, 0, 0], "lumens": 2000 },
      \{ "at": [0, 0.14, 0.6], "lumens": 0 }
    ] }
    """

  expected = """
    Arrangement  Contrast  Color kept   Haze
    Just clear       61.5       68.9%  34.1%
    Just in          72.0       80.3%  22.7%

    Warning: lamps[0] of "Just in" would be in the picture.
    Warning: lamps[2] of "Just in" would be in the picture.

    Recommended: Just in (contrast 72.0)

    """

  expect_scores(fish_at_night.plan(arrangements), expected)
}

test "a tuned row has its own warning, after the tuned places" with scenarios {
  arrangement = """
    \{ "name": "Key and snoot", "lamps": [
      \{ "at": [-0.3, 0.1, 0], "lumens": 2000, "beam": 60, "reach": 0.4 },
      \{ "at": [0.05, 0.05, 0.5], "lumens": 200, "beam": 30 }
    ] }
    """

  expected = """
    Arrangement            Contrast  Color kept   Haze
    Key and snoot              84.7       85.0%  12.9%
    Key and snoot (tuned)      92.3       90.7%   6.2%

    Key and snoot (tuned):
      lamps[0]: "at": [-0.30, 0.17, 0.20], "aim": [-0.20, 0.20, 0.00]

    Warning: lamps[1] of "Key and snoot" would be in the picture.
    Warning: lamps[1] of "Key and snoot (tuned)" would be in the picture.

    Recommended: Key and snoot (tuned) (contrast 92.3)

    """

  expect_scores(fish_at_night.plan(arrangement), expected)
}
