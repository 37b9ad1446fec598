{
  "shirts": [
    {"name": "black", "color": "#141416"},
    {"name": "navy", "color": "#1c2848"},
    {"name": "sand", "color": "#d9c9a8"}
  ],
  "inks": [
    {"name": "white", "color": "#fafaf7", "opacity": 92},
    {"name": "black", "color": "#151515", "opacity": 98},
    {"name": "gray", "color": "#8d9093", "opacity": 85},
    {"name": "scarlet", "color": "#c8102e", "opacity": 60},
    {"name": "orange", "color": "#ff6a13", "opacity": 55},
    {"name": "gold", "color": "#ffb81c", "opacity": 50},
    {"name": "lemon", "color": "#fbe122", "opacity": 35},
    {"name": "kelly", "color": "#009a44", "opacity": 60},
    {"name": "teal", "color": "#00a3ad", "opacity": 55},
    {"name": "sky", "color": "#69b3e7", "opacity": 70},
    {"name": "royal", "color": "#1d4fb3", "opacity": 65},
    {"name": "navy", "color": "#13294b", "opacity": 85},
    {"name": "purple", "color": "#582c83", "opacity": 70},
    {"name": "pink", "color": "#f277a8", "opacity": 65},
    {"name": "brown", "color": "#6b3d22", "opacity": 80},
    {"name": "process cyan", "color": "#009fe3", "opacity": 5},
    {"name": "process magenta", "color": "#e5007d", "opacity": 5},
    {"name": "process yellow", "color": "#ffed00", "opacity": 5}
  ],
  "base": "white",
  "exact": [{"color": "#c8102e", "ink": "scarlet"}]
}
