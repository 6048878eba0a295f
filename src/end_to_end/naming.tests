// Which names are refused, and that the rest are printed whole.
import server/scenarios
import ../main { expect_refused, expect_scores }
import ./plans { TypedDive, blob, fish_by_day, sample }

test "two names that look the same are refused" with scenarios {
  look_alike = each("Two  arms", "two\u{a0}ar\u{200b}ms")
  expect_refused(
    sample.replace("Arm", "Two arms").replace("Copy", look_alike),
    "two arrangements are named \"{look_alike}\"",
  )
}

test "a name that reads the same as a tuned one is refused" with scenarios {
  arrangements = """
    \{ "name": "arm  (Tuned)", "lamps": [] },
    \{ "name": "Arm", "lamps": [\{ "at": [-0.3, 0.1, 0], "lumens": 3000, "reach": 0.35 }] }
    """

  expect_refused(fish_by_day.plan(arrangements), `two arrangements are named "Arm (tuned)"`)
}

test "a name of soft hyphens and a space is refused as blank" with scenarios {
  expect_refused(
    fish_by_day.plan(`{ "name": "\u00ad \u00ad", "lamps": [] }`),
    `"arrangements[0].name": must be one line of text, and not blank`,
  )
}

test "names that differ only at the end of a long line are printed whole" with scenarios {
  dive = TypedDive { depth: 10, murkiness: 2, blobs: [blob("#ff8000", [0.15, 0.08, 0.05])] }

  arrangements = """
    \{ "name": "Two strobes on long arms, aimed in", "lamps": [
      \{ "at": [-0.7, 0.25, 0], "aim": [0, 0.1, 0], "lumens": 6000, "beam": 70 },
      \{ "at": [0.7, 0.25, 0], "aim": [0, 0.1, 0], "lumens": 6000, "beam": 70 }
    ] },
    \{ "name": "Two strobes on long arms, aimed out", "lamps": [
      \{ "at": [-0.7, 0.25, 0], "aim": [-0.3, 0.1, 0], "lumens": 6000, "beam": 70 },
      \{ "at": [0.7, 0.25, 0], "aim": [0.3, 0.1, 0], "lumens": 6000, "beam": 70 }
    ] }
    """

  expected = """
    Arrangement                          Contrast  Color kept  Haze
    Two strobes on long arms, aimed in       90.1       86.7%  6.8%
    Two strobes on long arms, aimed out      93.1       89.1%  3.5%

    Recommended: Two strobes on long arms, aimed out (contrast 93.1)

    """

  expect_scores(dive.plan(arrangements), expected)
}
