// Mirrored lamps and their twins, as written and tuned.
import server/scenarios { CommandResult, read_file, run_command, write_file }
import ../main { expect_refused, expect_scores, with_tool }
import ./plans { TypedDive, blob, lopsided_fish }

test "a mirrored lamp ties with the two written out" with scenarios {
  alike = `"lumens": 2000, "beam": 60, "filter": "#ffd0b0"`
  left = """
    "at": [-0.45, 0.15, 0.1], "aim": [-0.15, 0.05, 0.02], {alike}
    """

  arrangements = """
    \{ "name": "Left only", "lamps": [\{ {left} }] },
    \{ "name": "Mirrored", "lamps": [\{ {left}, "mirror": true }] },
    \{ "name": "Written out", "lamps": [
      \{ {left} },
      \{ "at": [0.45, 0.15, 0.1], "aim": [0.15, 0.05, 0.02], {alike} }
    ] }
    """

  expected = """
    Arrangement  Contrast  Color kept  Haze
    Left only        92.6       95.2%  4.3%
    Mirrored         93.4       96.1%  4.2%
    Written out      93.4       96.1%  4.2%

    Recommended: Mirrored (contrast 93.4)

    """

  expect_scores(lopsided_fish.plan(arrangements), expected)
}

test "only a lamp whose mirror is true has a twin, and several may" with scenarios {
  arrangements = """
    \{ "name": "Left out", "lamps": [\{ "at": [0.4, 0.1, 0], "lumens": 2000 }] },
    \{ "name": "False", "lamps": [\{ "at": [0.4, 0.1, 0], "lumens": 2000, "mirror": false }] },
    \{ "name": "True", "lamps": [\{ "at": [0.4, 0.1, 0], "lumens": 2000, "mirror": true }] },
    \{ "name": "Two pairs and a top light", "lamps": [
      \{ "at": [0.4, 0.1, 0], "lumens": 2000, "mirror": true },
      \{ "at": [0, 0.5, 0.3], "lumens": 2000, "beam": 40 },
      \{ "at": [-0.6, -0.2, 0.2], "lumens": 2000, "aim": [-0.1, 0, 0], "mirror": true }
    ] }
    """

  expected = """
    Arrangement                Contrast  Color kept   Haze
    Left out                       58.6       51.5%  21.8%
    False                          58.6       51.5%  21.8%
    True                           62.3       58.6%  20.7%
    Two pairs and a top light      78.4       78.1%  10.9%

    Recommended: Two pairs and a top light (contrast 78.4)

    """

  expect_scores(TypedDive { ..lopsided_fish, daylight: 20_000 }.plan(arrangements), expected)
}

test "a mirror that isn't true or false is refused" with scenarios {
  arrangement = """
    \{ "name": "Two arms", "lamps": [\{ "at": [-0.4, 0.1, 0], "lumens": 2000, "mirror": "yes" }] }
    """

  expect_refused(
    lopsided_fish.plan(arrangement),
    `"arrangements[0].lamps[0].mirror": must be true or false`,
  )
}

test "a mirrored lamp's sheet is that of the two written out, byte for byte" with scenarios {
  // The last is aimed backward from the middle, where the sign of a zero would turn its wedge.
  (lamp, twin) = each<(Text, Text)>(
    (`"at": [-0.9, 0.1, 0.2]`, `"at": [0.9, 0.1, 0.2]`),
    (`"at": [0.3, 0, 0], "aim": [-0.1, 0.2, 0.3]`, `"at": [-0.3, 0, 0], "aim": [0.1, 0.2, 0.3]`),
    (`"at": [0, 0.3, 0]`, `"at": [0, 0.3, 0]`),
    (`"at": [-0.0, 0, 2]`, `"at": [0, 0, 2]`),
  )

  alike = `"lumens": 2000, "beam": 50, "filter": "pink"`
  fill = `{ "at": [0.1, 0.2, 0], "lumens": 300 }`
  mirrored = "\{ {lamp}, {alike}, \"mirror\": true }, {fill}"
  written_out = "\{ {lamp}, {alike} }, \{ {twin}, {alike} }, {fill}"
  with_tool(() => {
    write_file("one.json", lopsided_fish.plan("\{ \"name\": \"Arms\", \"lamps\": [{mirrored}] }"))
    write_file(
      "two.json",
      lopsided_fish.plan("\{ \"name\": \"Arms\", \"lamps\": [{written_out}] }"),
    )
    printed = run_command("one.json one.svg --width 18")
    expect printed.exit_code == 0

    // It's also behind the fish, and a twin is warned of only if it's written out.
    [first, second] = [0, 1].map(n => "Warning: lamps[{n}] of \"Arms\" would be in the picture.\n")
      else panic("there are two")
    expect run_command("two.json two.svg --width 18")
      == CommandResult { stdout: printed.stdout.replace(first, first + second) }
    expect read_file("one.svg") == read_file("two.svg")
  })
}

test "a pair is tuned as one, and only the written lamp's place is printed" with scenarios {
  arrangement = """
    \{ "name": "Two arms", "lamps": [
      \{ "at": [-0.4, 0.1, 0], "lumens": 2000, "aim": [-0.2, 0, 0], "reach": 0.5, "mirror": true }
    ] }
    """

  expected = """
    Arrangement       Contrast  Color kept   Haze
    Two arms              85.8       84.3%  10.9%
    Two arms (tuned)      95.2       90.6%   1.8%

    Two arms (tuned):
      lamps[0]: "at": [-0.45, 0.10, 0.05], "aim": [-0.60, 0.15, 0.00]

    Recommended: Two arms (tuned) (contrast 95.2)

    """

  expect_scores(lopsided_fish.plan(arrangement), expected)
}

test "a tuned lamp that follows a pair keeps its written number" with scenarios {
  arrangement = """
    \{ "name": "Pair and key", "lamps": [
      \{ "at": [0.6, -0.3, 0], "lumens": 2000, "beam": 50, "mirror": true },
      \{ "at": [0, 0.3, 0.2], "lumens": 2000, "aim": [0, 0.2, 0], "reach": 0.4 }
    ] }
    """

  expected = """
    Arrangement           Contrast  Color kept  Haze
    Pair and key              90.4       87.1%  6.6%
    Pair and key (tuned)      92.3       88.2%  5.0%

    Pair and key (tuned):
      lamps[1]: "at": [-0.05, 0.30, 0.25], "aim": [-0.20, 0.40, 0.00]

    Recommended: Pair and key (tuned) (contrast 92.3)

    """

  expect_scores(lopsided_fish.plan(arrangement), expected)
}

test "a pair that's written on the right is printed on the right" with scenarios {
  arrangement = """
    \{ "name": "Right arm", "lamps": [
      \{
        "at": [0.4, 0, 0.2], "lumens": 2000, "aim": [0.2, 0, 0], "beam": 70,
        "reach": 0.45, "mirror": true
      }
    ] }
    """

  expected = """
    Arrangement        Contrast  Color kept   Haze
    Right arm              72.7       71.9%  13.2%
    Right arm (tuned)      80.9       80.9%   9.0%

    Right arm (tuned):
      lamps[0]: "at": [0.20, 0.00, 0.40], "aim": [0.20, 0.00, 0.00]

    Recommended: Right arm (tuned) (contrast 80.9)

    """

  expect_scores(TypedDive { ..lopsided_fish, daylight: 20_000 }.plan(arrangement), expected, 90)
}

test "in murky water, a close pair is tuned toward the subject" with scenarios {
  dive = TypedDive {
    depth: 12,
    murkiness: 6,
    daylight: 20_000,
    blobs: [blob("#ff8040", [0.1, 0.08, 0.03])],
  }

  arrangement = """
    \{ "name": "Close pair", "lamps": [
      \{ "at": [-0.2, 0.2, 0], "lumens": 300, "beam": 30, "reach": 0.4, "mirror": true }
    ] }
    """

  expected = """
    Arrangement         Contrast  Color kept   Haze
    Close pair              57.8       61.5%  31.9%
    Close pair (tuned)      74.4       78.7%  17.6%

    Close pair (tuned):
      lamps[0]: "at": [-0.05, 0.15, 0.35], "aim": [0.00, 0.07, 0.00]

    Recommended: Close pair (tuned) (contrast 74.4)

    """

  expect_scores(dive.plan(arrangement), expected)
}
