{
  "shirts": [
    {"name": "black", "color": "#141416"},
    {"name": "navy", "color": "#1c2848"},
    {"name": "heather", "color": "#9a9b9e"},
    {"name": "white", "color": "#f6f5f0"}
  ],
  "inks": [
    {"name": "white", "color": "#fafaf7", "opacity": 92},
    {"name": "black", "color": "#151515", "opacity": 98},
    {"name": "gray", "color": "#8d9093", "opacity": 85},
    {"name": "scarlet", "color": "#c8102e", "opacity": 60},
    {"name": "orange", "color": "#ff6a13", "opacity": 55},
    {"name": "gold", "color": "#ffb81c", "opacity": 50},
    {"name": "lemon", "color": "#fbe122", "opacity": 35},
    {"name": "kelly", "color": "#009a44", "opacity": 60},
    {"name": "teal", "color": "#00a3ad", "opacity": 55},
    {"name": "sky", "color": "#69b3e7", "opacity": 70},
    {"name": "royal", "color": "#1d4fb3", "opacity": 65},
    {"name": "navy", "color": "#13294b", "opacity": 85},
    {"name": "purple", "color": "#582c83", "opacity": 70},
    {"name": "pink", "color": "#f277a8", "opacity": 65},
    {"name": "brown", "color": "#6b3d22", "opacity": 80},
    {"name": "maroon", "color": "#76232f", "opacity": 75},
    {"name": "coral", "color": "#ff7f6a", "opacity": 65},
    {"name": "cream", "color": "#f3e5c0", "opacity": 85},
    {"name": "tan", "color": "#c69c6d", "opacity": 75},
    {"name": "lime", "color": "#97d700", "opacity": 45},
    {"name": "forest", "color": "#1f4a2c", "opacity": 80},
    {"name": "mint", "color": "#9fe2bf", "opacity": 72},
    {"name": "turquoise", "color": "#30c5d2", "opacity": 55},
    {"name": "lavender", "color": "#b39ddb", "opacity": 72},
    {"name": "fuchsia", "color": "#d0208f", "opacity": 55},
    {"name": "olive", "color": "#73722c", "opacity": 75},
    {"name": "charcoal", "color": "#44484d", "opacity": 92},
    {"name": "process cyan", "color": "#009fe3", "opacity": 5},
    {"name": "process magenta", "color": "#e5007d", "opacity": 5},
    {"name": "process yellow", "color": "#ffed00", "opacity": 5}
  ],
  "base": "white",
  "exact": [{"color": "#c8102e", "ink": "scarlet"}, {"color": "#ffb81c", "ink": "gold"}]
}
