{
  "shift_minutes": 10,
  "picks_per_minute": 32,
  "belt": {
    "length_cm": 800,
    "width_cm": 80,
    "feed_kg_per_hour": 60,
    "meters_per_minute": [6, 12],
    "stations": [
      { "at_cm": 794, "side": "left", "bins": 2 },
      { "at_cm": 800, "side": "right", "bins": 2 },
      { "at_cm": 400, "side": "right", "bins": 2 }
    ]
  },
  "materials": [
    { "name": "A", "percent": 10.68, "item_grams": 400, "item_cm": 30,
      "bale": { "kg": 3, "price": 6.85, "limit_percent": 5, "lower_price": 5.48 } },
    { "name": "B", "percent": 15.37, "item_grams": 15, "item_cm": 30,
      "bale": { "kg": 3, "price": 7.34, "limit_percent": 3, "lower_price": 2.95 } },
    { "name": "C", "percent": 73.95, "item_grams": 15, "item_cm": 15 }
  ],
  "sorters": [
    { "name": "Ana", "reach_cm": 61, "accepts_rhythm": true },
    { "name": "Zé", "reach_cm": 68 }
  ],
  "assignments": [
    { "name": "one", "posts": [
      { "station": 2, "sorter": "Ana", "picks": ["A", "B"], "rhythm": 7 },
      { "station": 3, "sorter": "Zé", "picks": ["A"] }
    ] },
    { "name": "two", "posts": [
      { "station": 1, "sorter": "Ana", "picks": ["A", "B"], "rhythm": 27 },
      { "station": 3, "sorter": "Zé", "picks": ["A", "B"] }
    ] }
  ]
}
