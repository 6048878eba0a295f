// Where a lamp may be, and which of several mistakes is told.
import server/scenarios
import ../main { expect_refused, expect_scores }
import ./plans { TypedDive, blob, fish_by_day, lopsided_fish, small_fish }

const shallows = TypedDive {
  depth: 0.5,
  murkiness: 2,
  distance: 2,
  daylight: 500,
  blobs: [blob("#ff8000", [0.15, 0.08, 0.05])],
}

test "a lamp right at the surface is scored" with scenarios {
  arrangements = """
    \{ "name": "At the surface", "lamps": [
      \{ "at": [-0.6, 0.5, 0], "lumens": 3000, "beam": 50 }
    ] },
    \{ "name": "Below", "lamps": [\{ "at": [-0.6, -1, 0], "lumens": 3000, "beam": 50 }] }
    """

  expected = """
    Arrangement     Contrast  Color kept   Haze
    At the surface      69.4       69.9%  21.9%
    Below               70.2       71.3%  20.9%

    Recommended: Below (contrast 70.2)

    """

  expect_scores(shallows.plan(arrangements), expected)
}

test "a lamp above the surface is refused, and nothing is saved or printed" with scenarios {
  arrangements = """
    \{ "name": "Low", "lamps": [\{ "at": [-0.6, 0.2, 0], "lumens": 3000, "beam": 50 }] },
    \{ "name": "High", "lamps": [
      \{ "at": [-0.6, 0.2, 0], "lumens": 3000, "beam": 50 },
      \{ "at": [-0.6, {each("0.501", "3")}, 0], "lumens": {each(3000, 0)}, "beam": 50 }
    ] }
    """

  expect_refused(shallows.plan(arrangements), `lamps[1] of "High" is above the surface`)
}

test "a lamp above the surface is numbered among the written lamps alone" with scenarios {
  arrangement = """
    \{ "name": "Shallow", "lamps": [
      \{ "at": [-0.4, 0.1, 0], "lumens": 2000, "mirror": true },
      \{ "at": [0, 0.6, 0], "lumens": 2000 }
    ] }
    """

  message = `lamps[1] of "Shallow" is above the surface`
  expect_refused(TypedDive { ..lopsided_fish, depth: 0.5 }.plan(arrangement), message)
}

test "a movable lamp that starts beyond its reach is refused" with scenarios {
  arrangement = """
    \{ "name": "Short arm", "lamps": [\{ "at": [-0.3, 0.41, 0], "lumens": 3000, "reach": 0.5 }] }
    """

  message = `lamps[0] of "Short arm" is farther from the camera than its reach`
  expect_refused(fish_by_day.plan(arrangement), message)
}

test "a movable lamp that starts in the picture is refused" with scenarios {
  arrangement = """
    \{ "name": "In the way", "lamps": [\{ "at": [0.15, 0, 0.5], "lumens": 3000, "reach": 0.8 }] }
    """

  message = `lamps[0] of "In the way" has to be at least 5 cm out of the picture`
  expect_refused(fish_by_day.plan(arrangement), message)
}

test "a twin that starts too near another lamp is refused" with scenarios {
  arrangement = """
    \{ "name": "Crowded", "lamps": [
      \{ "at": [0.3, 0, 0], "lumens": 300 },
      \{ "at": [-0.25, 0, 0], "lumens": 300, "reach": 0.4, "mirror": true }
    ] }
    """

  message = `the twin of lamps[1] of "Crowded" has to be at least 10 cm from lamps[0]`
  expect_refused(small_fish.plan(arrangement), message)
}

test "a lamp that's aimed at itself is refused" with scenarios {
  arrangement = """
    \{ "name": "Inward", "lamps": [
      \{ "at": [-0.5, 0.2, 0], "lumens": 2000, "mirror": true },
      \{ "at": [0.3, 0, 0], "aim": [0.3, 0, -1], "lumens": 500 }
    ] }
    """

  expect_refused(small_fish.plan(arrangement), `lamps[1] of "Inward" is aimed at itself`)
}

test "a lamp above the surface is told before an earlier one beyond its reach" with scenarios {
  arrangement = """
    \{ "name": "Shallow", "lamps": [
      \{ "at": [-0.5, 0.1, 0], "lumens": 2000, "reach": 0.3 },
      \{ "at": [0, 0.6, 0], "lumens": 2000 }
    ] }
    """

  message = `lamps[1] of "Shallow" is above the surface`
  expect_refused(TypedDive { ..small_fish, depth: 0.5 }.plan(arrangement), message)
}

test "an earlier arrangement's wrong place is told before a lamp above the surface" with scenarios {
  arrangements = """
    \{ "name": "Fine", "lamps": [\{ "at": [-0.305, 0.1, 0], "lumens": 2000, "reach": 0.5 }] },
    \{ "name": "High", "lamps": [\{ "at": [0, 0.6, 0], "lumens": 2000 }] }
    """

  message = `lamps[0] of "Fine" has a reach, so its at and aim have to be in whole centimeters`
  expect_refused(TypedDive { ..small_fish, depth: 0.5 }.plan(arrangements), message)
}

test "any wrong place is told before a lamp that's aimed at itself" with scenarios {
  arrangements = """
    \{ "name": "Inward", "lamps": [\{ "at": [0.3, 0, 0], "aim": [0.3, 0, -1], "lumens": 500 }] },
    \{ "name": "High", "lamps": [\{ "at": [0, 0.6, 0], "lumens": 2000 }] }
    """

  message = `lamps[0] of "High" is above the surface`
  expect_refused(TypedDive { ..small_fish, depth: 0.5 }.plan(arrangements), message)
}
