{
  "dive": {
    "depth": 22,
    "murkiness": 1,
    "distance": 1.3,
    "daylight": 8000,
    "blobs": [
      { "at": [0, 0, 0], "radii": [0.2, 0.115, 0.06], "color": "#f0402a" },
      { "at": [-0.125, -0.005, 0], "radii": [0.1, 0.08, 0.05], "color": "#ff8a1e" },
      { "at": [0.19, 0, 0], "radii": [0.07, 0.032, 0.022], "color": "#f0402a" },
      { "at": [0.28, 0.045, 0], "radii": [0.085, 0.03, 0.008], "tilt": 42, "color": "#ffc928" },
      { "at": [0.28, -0.045, 0], "radii": [0.085, 0.03, 0.008], "tilt": -42, "color": "#ffc928" },
      { "at": [0.265, 0, 0], "radii": [0.045, 0.04, 0.008], "color": "#ffc928" },
      { "at": [0.03, 0.105, 0], "radii": [0.135, 0.05, 0.008], "tilt": -8, "color": "#b04ad8" },
      { "at": [0.085, -0.1, 0], "radii": [0.07, 0.028, 0.008], "tilt": -25, "color": "#b04ad8" },
      { "at": [-0.05, -0.125, -0.012], "radii": [0.05, 0.016, 0.008], "tilt": -55, "color": "#ffc928" },
      { "at": [-0.075, 0, 0], "radii": [0.026, 0.109, 0.06], "color": "#fff6ea" },
      { "at": [0.09, 0, 0], "radii": [0.022, 0.105, 0.057], "color": "#fff6ea" },
      { "at": [-0.012, -0.03, -0.062], "radii": [0.05, 0.022, 0.01], "tilt": -25, "color": "#ffc928" },
      { "at": [-0.16, 0.022, -0.036], "radii": [0.022, 0.022, 0.016], "color": "#ffffff" },
      { "at": [-0.162, 0.022, -0.047], "radii": [0.012, 0.012, 0.008], "color": "#101018" },
      { "at": [-0.22, -0.018, 0], "radii": [0.016, 0.011, 0.02], "tilt": 10, "color": "#ff5a8a" }
    ],
    "glows": [
      { "at": [-0.025, 0.05], "radius": 0.012, "color": "#30ffd0", "nits": 400 },
      { "at": [0.012, 0.055], "radius": 0.012, "color": "#30ffd0", "nits": 400 },
      { "at": [0.047, 0.05], "radius": 0.012, "color": "#30ffd0", "nits": 400 },
      { "at": [0.14, 0.015], "radius": 0.012, "color": "#30ffd0", "nits": 400 },
      { "at": [0.175, 0.005], "radius": 0.012, "color": "#30ffd0", "nits": 400 }
    ]
  },
  "arrangements": [
    { "name": "Daylight only", "lamps": [] },
    { "name": "Beside the lens", "lamps": [
      { "at": [0, 0.12, 0], "lumens": 12000, "beam": 100 }
    ] },
    { "name": "Two arms, aimed in", "lamps": [
      { "at": [-0.35, 0.1, 0], "lumens": 6000, "beam": 100 },
      { "at": [0.35, 0.1, 0], "lumens": 6000, "beam": 100 }
    ] },
    { "name": "Two long arms, aimed out", "lamps": [
      { "at": [-0.7, 0.25, 0], "aim": [-0.3, 0.1, 0], "lumens": 6000, "beam": 70 },
      { "at": [0.7, 0.25, 0], "aim": [0.3, 0.1, 0], "lumens": 6000, "beam": 70 }
    ] },
    { "name": "Spot from above", "lamps": [
      { "at": [0, 1, 0.9], "lumens": 3000, "beam": 25 }
    ] },
    { "name": "Backlight and fill", "lamps": [
      { "at": [0.5, 0.8, 1.9], "lumens": 9000, "beam": 50 },
      { "at": [-0.6, 0, 0.2], "lumens": 3000, "beam": 70 }
    ] }
  ]
}
