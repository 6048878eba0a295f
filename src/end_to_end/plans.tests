// Plans as their author would type them. A test gives just what's special about its dive.

// Unless a test says otherwise, it's night, in middling water, a meter from the subject.
pub data TypedDive {
  depth: F64 = 20,
  murkiness: F64 = 3,
  distance: F64 = 1,
  daylight: F64 = 0,
  seed: Int? = none,
  blobs: List<Text>,
  glows: List<Text> = [],
}

// The whole plan, as JSON. `arrangements` is what goes between that list's brackets.
pub fn TypedDive.plan(self, arrangements: Str) -> Text {
  seed = if @seed is some(number) { ", \"seed\": {number}" } else { "" }
  glows = if @glows.is_empty() { "" } else { ", \"glows\": [{@glows.join(", ")}]" }
  """
    \{
      "dive": \{
        "depth": {@depth}, "murkiness": {@murkiness}, "distance": {@distance},
        "daylight": {@daylight}{seed},
        "blobs": [{@blobs.join(", ")}]{glows}
      },
      "arrangements": [{arrangements}]
    }
    """
}

pub fn blob(color: Str, radii: [F64; 3], at: [F64; 3] = [0, 0, 0], tilt: F64 = 0) -> Text {
  tilted = if tilt == 0 { "" } else { ", \"tilt\": {tilt}" }
  "\{ \"at\": {at}, \"radii\": {radii}{tilted}, \"color\": \"{color}\" }"
}

pub fn glow(color: Str, at: [F64; 2], radius: F64, nits: F64) -> Text {
  "\{ \"at\": {at}, \"radius\": {radius}, \"color\": \"{color}\", \"nits\": {nits} }"
}

// The one plan that's typed out whole. "Arm" ties with the arrangement after it.
pub const sample = """
  \{
    "dive": \{
      "depth": 18, "murkiness": 2, "distance": 1.5, "daylight": 5000, "seed": 7,
      "blobs": [\{ "at": [0, 0, 0], "radii": [0.3, 0.2, 0.1], "tilt": 15, "color": "#ff8000" }],
      "glows": [\{ "at": [0, 0.1], "radius": 0.05, "color": "#00ffcc", "nits": 40 }]
    },
    "arrangements": [
      \{ "name": "Lens", "lamps": [\{ "at": [0, 0.1, 0], "lumens": 5000, "filter": "pink" }] },
      \{ "name": "Arm", "lamps": [\{ "at": [-0.7, 0, 0], "aim": [-0.2, 0, 0], "lumens": 5000, "beam": 60 }] },
      \{ "name": "Copy", "lamps": [\{ "at": [-0.7, 0, 0], "aim": [-0.2, 0, 0], "lumens": 5000, "beam": 60 }] },
      \{ "name": "No lamps", "lamps": [] }
    ]
  }
  """

pub const fish_at_night = TypedDive { distance: 1.1, blobs: [blob("#ff6347", [0.2, 0.1, 0.06])] }

pub const small_fish = TypedDive { depth: 15, blobs: [blob("#ff8040", [0.15, 0.08, 0.05])] }

pub const fish_by_day = TypedDive {
  depth: 18,
  murkiness: 4,
  distance: 1.2,
  daylight: 5000,
  blobs: [blob("#f0402a", [0.2, 0.1, 0.06])],
}

// A lamp and its twin light this one differently.
pub const lopsided_fish = TypedDive {
  depth: 12,
  blobs: [
    blob("#ff8040", [0.13, 0.09, 0.05], at: [-0.04, 0, 0]),
    blob("#e0e040", [0.06, 0.03, 0.02], at: [0.12, 0.03, 0], tilt: 30),
  ],
}
