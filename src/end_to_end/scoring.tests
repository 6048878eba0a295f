// The scores that are printed, under haze, gels and glows.
import server/scenarios
import ../main { expect_scores }
import ./plans { TypedDive, blob, glow }

test "at night, glare is no color kept, even where it's the fish's own color" with scenarios {
  dive = TypedDive { murkiness: 6, distance: 4, blobs: [blob("#c0c0c0", [0.3, 0.15, 0.1])] }

  arrangements = """
    \{ "name": "Lens", "lamps": [\{ "at": [0, 0.1, 0], "lumens": 5000 }] },
    \{ "name": "Arms", "lamps": [
      \{ "at": [-1, 0.2, 0], "lumens": 2500, "beam": 40 },
      \{ "at": [1, 0.2, 0], "lumens": 2500, "beam": 40 }
    ] },
    \{ "name": "Misses", "lamps": [
      \{ "at": [-0.5, 0, 0.5], "lumens": 5000, "aim": [1, 0, -3.5], "beam": 60 }
    ] }
    """

  expected = """
    Arrangement  Contrast  Color kept    Haze
    Lens              0.1        0.1%   99.9%
    Arms             16.7       20.4%   81.8%
    Misses            0.0        0.0%  100.0%

    Recommended: Arms (contrast 16.7)

    """

  expect_scores(dive.plan(arrangements), expected)
}

test "by day, a lamp that lights only water dilutes the color" with scenarios {
  dive = TypedDive {
    murkiness: 2,
    distance: 2,
    daylight: 20_000,
    blobs: [blob("#ff8000", [0.2, 0.1, 0.1])],
  }

  arrangements = """
    \{ "name": "No lamps", "lamps": [] },
    \{ "name": "Misses", "lamps": [
      \{ "at": [-0.5, 0, 0.5], "lumens": 20000, "aim": [1, 0, -1.5], "beam": 60 }
    ] }
    """

  expected = """
    Arrangement  Contrast  Color kept   Haze
    No lamps         43.6       20.6%  39.0%
    Misses           17.5       12.5%  80.4%

    Recommended: No lamps (contrast 43.6)

    """

  expect_scores(dive.plan(arrangements), expected)
}

test "two colors are kept better under an arm than beside the lens" with scenarios {
  dive = TypedDive {
    depth: 18,
    murkiness: 4,
    distance: 1.5,
    daylight: 5000,
    blobs: [
      blob("#f0402a", [0.2, 0.12, 0.06]),
      blob("#ffc928", [0.08, 0.08, 0.02], at: [0.24, 0, 0]),
    ],
  }

  arrangements = """
    \{ "name": "Lens", "lamps": [\{ "at": [0, 0.12, 0], "lumens": 12000 }] },
    \{ "name": "Arm", "lamps": [\{ "at": [-0.7, 0.25, 0], "lumens": 6000, "beam": 60 }] },
    \{ "name": "Copy", "lamps": [\{ "at": [-0.7, 0.25, 0], "lumens": 6000, "beam": 60 }] }
    """

  expected = """
    Arrangement  Contrast  Color kept   Haze
    Lens             17.0       23.5%  81.6%
    Arm              50.9       63.9%  35.5%
    Copy             50.9       63.9%  35.5%

    Recommended: Arm (contrast 50.9)

    """

  expect_scores(dive.plan(arrangements), expected)
}

test "a gel can win on contrast while it loses color" with scenarios {
  dive = TypedDive { depth: 15, distance: 0.5, blobs: [blob("#c020c0", [0.06, 0.03, 0.03])] }

  arrangements = """
    \{ "name": "White", "lamps": [\{ "at": [-0.3, 0.1, 0], "lumens": 3000 }] },
    \{ "name": "Red gel", "lamps": [
      \{ "at": [-0.3, 0.1, 0], "lumens": 3000, "filter": "#ff0000" }
    ] }
    """

  expected = """
    Arrangement  Contrast  Color kept   Haze
    White            77.4       88.1%  13.6%
    Red gel          90.3       48.3%   4.4%

    Recommended: Red gel (contrast 90.3)

    """

  expect_scores(dive.plan(arrangements), expected)
}

test "a near-black fish is scored by the little light that it sends back" with scenarios {
  dive = TypedDive { blobs: [blob("#202428", [0.2, 0.1, 0.06])] }

  arrangements = """
    \{ "name": "Arm", "lamps": [\{ "at": [-0.5, 0.2, 0], "lumens": 2000 }] }
    """

  expected = """
    Arrangement  Contrast  Color kept   Haze
    Arm              21.7       30.1%  74.4%

    Recommended: Arm (contrast 21.7)

    """

  expect_scores(dive.plan(arrangements), expected)
}

test "a glow counts as the subject's own color, and glare dilutes it" with scenarios {
  dive = TypedDive {
    depth: 300,
    murkiness: 1,
    blobs: [blob("#40e0d0", [0.1, 0.1, 0.1])],
    glows: [glow("#00ffff", at: [0, 0], radius: 0.08, nits: 50)],
  }

  arrangements = """
    \{ "name": "Glow alone", "lamps": [] },
    \{ "name": "Misses", "lamps": [
      \{ "at": [-0.5, 0, 0.2], "lumens": 3000, "aim": [1, 0, -0.8], "beam": 40 }
    ] }
    """

  expected = """
    Arrangement  Contrast  Color kept   Haze
    Glow alone       74.7       77.3%   0.0%
    Misses           25.7       29.1%  67.5%

    Recommended: Glow alone (contrast 74.7)

    """

  expect_scores(dive.plan(arrangements), expected)
}

test "a black lanternfish keeps its glows' color, until a lamp washes it out" with scenarios {
  dive = TypedDive {
    depth: 300,
    murkiness: 1,
    blobs: [blob("#000000", [0.15, 0.06, 0.04])],
    glows: [
      glow("#00ffff", at: [-0.06, 0], radius: 0.03, nits: 50),
      glow("#00ffff", at: [0.06, 0], radius: 0.03, nits: 50),
    ],
  }

  arrangements = """
    \{ "name": "No lamps", "lamps": [] },
    \{ "name": "Arm", "lamps": [\{ "at": [-0.6, 0.2, 0], "lumens": 2000, "beam": 50 }] }
    """

  expected = """
    Arrangement  Contrast  Color kept   Haze
    No lamps         24.3       99.5%   0.0%
    Arm              13.7       83.2%  49.3%

    Recommended: No lamps (contrast 24.3)

    """

  expect_scores(dive.plan(arrangements), expected)
}

test "overlapping glows share the true color, and an unlit one has no part in it" with scenarios {
  dive = TypedDive {
    depth: 40,
    murkiness: 2,
    blobs: [blob("#e03020", [0.15, 0.08, 0.05])],
    glows: [
      glow("#00ff40", at: [-0.06, 0], radius: 0.06, nits: 20),
      glow("#2040ff", at: [-0.02, 0], radius: 0.06, nits: 60),
      glow("#ffffff", at: [0.09, 0], radius: 0.04, nits: 0),
    ],
  }

  arrangements = """
    \{ "name": "No lamps", "lamps": [] },
    \{ "name": "Dim", "lamps": [\{ "at": [-0.6, 0.2, 0], "lumens": 120, "beam": 50 }] },
    \{ "name": "Bright", "lamps": [\{ "at": [-0.6, 0.2, 0], "lumens": 8000, "beam": 50 }] }
    """

  expected = """
    Arrangement  Contrast  Color kept   Haze
    No lamps         45.6       33.0%   0.0%
    Dim              84.5       81.5%   5.4%
    Bright           82.3       61.9%  10.1%

    Recommended: Dim (contrast 84.5)

    """

  expect_scores(dive.plan(arrangements), expected)
}

test "a glow on a lure is no part of the true color of the body behind it" with scenarios {
  dive = TypedDive {
    depth: 500,
    murkiness: 0,
    distance: 0.5,
    blobs: [
      blob("#604020", [0.15, 0.1, 0.04]),
      blob("#202020", [0.025, 0.025, 0.025], at: [0.07, 0.03, -0.15]),
    ],
    glows: [glow("#4080ff", at: [0.07, 0.03], radius: 0.024, nits: 200)],
  }

  arrangements = """
    \{ "name": "No lamps", "lamps": [] },
    \{ "name": "Arm", "lamps": [\{ "at": [-0.6, 0.2, 0], "lumens": 1000, "beam": 50 }] }
    """

  expected = """
    Arrangement  Contrast  Color kept  Haze
    No lamps          8.8       27.1%  0.0%
    Arm              94.1       91.3%  1.5%

    Recommended: Arm (contrast 94.1)

    """

  expect_scores(dive.plan(arrangements), expected)
}

test "a glow on a long fish's flank is scored once" with scenarios {
  set_time_limit(120s)

  dive = TypedDive {
    blobs: [blob("#000000", [0.05, 0.05, 0.3], at: [0.3, 0, 0])],
    glows: [glow("#00ffff", at: [0.26, 0], radius: 0.008, nits: 60)],
  }

  arrangements = """
    \{ "name": "Dark", "lamps": [] }
    """

  expected = """
    Arrangement  Contrast  Color kept  Haze
    Dark              6.7       99.3%  0.0%

    Recommended: Dark (contrast 6.7)

    """

  expect_scores(dive.plan(arrangements), expected, 480)
}
