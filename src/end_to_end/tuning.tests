// The tuned rows and the places that are printed. Tuned pairs are in mirroring.tests.
import server/scenarios { run_command, write_file }
import ../helpers { cannot_tune }
import ../main { expect_refused, expect_scores, with_tool }
import ./plans { TypedDive, blob, fish_by_day }

test "each arrangement with a reach is tuned, and its new places are printed" with scenarios {
  arrangements = """
    \{ "name": "No lamps", "lamps": [] },
    \{ "name": "One arm", "lamps": [
      \{ "at": [0, 0.15, 0], "lumens": 8000, "beam": 60, "reach": 0.6 }
    ] },
    \{ "name": "Snoot", "lamps": [
      \{ "at": [0, -0.2, 0], "lumens": 500, "beam": 30, "reach": 0.25 }
    ] }
    """

  expected = """
    Arrangement      Contrast  Color kept   Haze
    No lamps             17.2       15.4%  72.1%
    One arm              35.6       50.8%  62.5%
    One arm (tuned)      84.5       91.7%   6.7%
    Snoot                53.0       68.8%  38.6%
    Snoot (tuned)        64.7       79.5%  23.9%

    One arm (tuned):
      lamps[0]: "at": [0.00, 0.28, 0.45], "aim": [0.00, 0.25, 0.00]

    Snoot (tuned):
      lamps[0]: "at": [-0.10, -0.20, 0.10], "aim": [0.00, -0.13, 0.00]

    Recommended: One arm (tuned) (contrast 84.5)

    """

  expect_scores(fish_by_day.plan(arrangements), expected)
}

test "two arms are tuned at width 60, and scored at the width that's asked for" with scenarios {
  dive = TypedDive {
    depth: 18,
    murkiness: 2,
    distance: 0.4,
    blobs: [blob("#c020c0", [0.05, 0.03, 0.02])],
  }

  arrangements = """
    \{ "name": "Two arms", "lamps": [
      \{ "at": [-0.15, 0.05, 0], "lumens": 2000, "beam": 40, "reach": 0.2 },
      \{ "at": [0.15, 0.05, 0], "lumens": 2000, "beam": 40, "reach": 0.2 }
    ] },
    \{ "name": "Lens", "lamps": [\{ "at": [0, 0.05, 0], "lumens": 4000 }] }
    """

  expected = """
    Arrangement       Contrast  Color kept   Haze
    Two arms              93.9       94.7%   3.8%
    Two arms (tuned)      96.6       95.3%   1.4%
    Lens                  78.1       90.5%  18.8%

    Two arms (tuned):
      lamps[0]: "at": [-0.15, -0.05, 0.00], "aim": [-0.10, 0.00, 0.00]
      lamps[1]: "at": [0.15, 0.05, 0.00], "aim": [0.00, 0.10, 0.00]

    Recommended: Two arms (tuned) (contrast 96.6)

    """

  expect_scores(dive.plan(arrangements), expected, 90)
}

test "in the shallows, a key lamp stays under water and its fill stays put" with scenarios {
  dive = TypedDive { ..fish_by_day, depth: 0.1, distance: 1, daylight: 0 }

  arrangements = """
    \{ "name": "Fill and key", "lamps": [
      \{ "at": [-0.403, 0, 0], "lumens": 1000, "beam": 50 },
      \{ "at": [0.2, 0.1, 0], "aim": [0.1, 0, 0.05], "lumens": 5000, "beam": 70, "reach": 0.6 }
    ] }
    """

  expected = """
    Arrangement           Contrast  Color kept   Haze
    Fill and key              63.8       76.5%  31.4%
    Fill and key (tuned)      85.0       91.3%   7.8%

    Fill and key (tuned):
      lamps[1]: "at": [0.50, 0.10, 0.27], "aim": [0.30, 0.15, 0.05]

    Recommended: Fill and key (tuned) (contrast 85.0)

    """

  expect_scores(dive.plan(arrangements), expected)
}

test "an arrangement is listed as tuned even if nothing moved, and loses the tie" with scenarios {
  arrangement = """
    \{ "name": "Switched off", "lamps": [
      \{ "at": [-0.3, 0.4, {each("0", "-0.0")}], "lumens": 0, "reach": 0.5 },
      \{ "at": [0.06, 0.08, 0], "lumens": 0, "reach": 0.3 }
    ] }
    """

  expected = """
    Arrangement           Contrast  Color kept   Haze
    Switched off              17.2       15.4%  72.1%
    Switched off (tuned)      17.2       15.4%  72.1%

    Switched off (tuned):
      lamps[0]: "at": [-0.30, 0.40, 0.00], "aim": [0.00, 0.00, 0.00]
      lamps[1]: "at": [0.06, 0.08, 0.00], "aim": [0.00, 0.00, 0.00]

    Recommended: Switched off (contrast 17.2)

    """

  expect_scores(fish_by_day.plan(arrangement), expected)
}

test "the printed places, typed back in, get the tuned row's scores" with scenarios {
  start = `"at": [-0.13, 0.07, -0.0], "aim": [0.29, -0.0, -0.0]`
  plan_json = fish_by_day.plan("""
    \{ "name": "Arm", "lamps": [\{ {start}, "lumens": 3000, "reach": 0.57 }] }
    """)

  with_tool(() => {
    write_file("plan.json", plan_json)
    first = run_command("plan.json sheet.svg --width 45").stdout
    found = first.lines()[5].trim_prefix("  lamps[0]: ")
    write_file("plan.json", plan_json.replace(start, found))
    second = run_command("plan.json sheet.svg --width 45").stdout

    tuned = first.lines()[2].trim_prefix("Arm (tuned)").trim()
    expect first.lines()[1].trim_prefix("Arm").trim() != tuned
    expect second.lines()[1].trim_prefix("Arm").trim() == tuned
  })
}

test "a subject that's too small for tuning alone is refused for its reach" with scenarios {
  set_time_limit(120s)

  dive = TypedDive {
    distance: 2,
    blobs: [
      blob("#ffffff", [0.003, 0.003, 0.003], at: [0.17, -0.12, 0]),
      blob("#ffffff", [0.003, 0.003, 0.003], at: [0.11, 0.06, 0]),
      blob("#ffffff", [0.003, 0.003, 0.003], at: [0.08, -0.2, 0]),
    ],
  }

  arrangements = """
    \{ "name": "Arm", "lamps": [\{ "at": [-0.5, 0, 0], "lumens": 2000, "beam": 50, "reach": 0.75 }] }
    """

  expect_refused(dive.plan(arrangements), cannot_tune("Arm"), options: "")
}
