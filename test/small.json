{
  "shift_minutes": 2,
  "picks_per_minute": 3,
  "seconds_per_pick": 0.5,
  "mistake_percent": 10,
  "income_for_evenness_percent": 25,
  "belt": {
    "length_cm": 300,
    "width_cm": 100,
    "feed_kg_per_hour": 150,
    "meters_per_minute": [6, 7.5],
    "stations": [
      { "at_cm": 50, "side": "left", "bins": 2 },
      { "at_cm": 100, "side": "left", "bins": 1 },
      { "at_cm": 200, "side": "right", "bins": 1 }
    ]
  },
  "materials": [
    { "name": "orgânico", "percent": 20, "item_grams": 500, "item_cm": 20 },
    { "name": "vidro", "percent": 50, "item_grams": 1000, "item_cm": 10,
      "bale": { "kg": 2, "price": 1.00, "limit_percent": 10, "lower_price": 0.40 } },
    { "name": "lata", "percent": 30, "item_grams": 450, "item_cm": 8,
      "bale": { "kg": 3, "price": 5.00, "limit_percent": 0, "lower_price": 3.00 } }
  ],
  "sorters": [
    { "name": "Rita", "reach_cm": 50, "picks_per_minute": 2 },
    { "name": "Zé", "reach_cm": 40 }
  ],
  "assignments": [
    { "name": "morning", "posts": [
      { "station": 3, "sorter": "Rita", "picks": ["lata"] },
      { "station": 2, "sorter": "Zé", "picks": ["vidro"] }
    ] },
    { "name": "evening", "posts": [
      { "station": 2, "sorter": "Rita", "picks": ["vidro"] },
      { "station": 1, "sorter": "Zé", "picks": ["vidro", "lata"] }
    ] }
  ]
}
