{
  "shift_minutes": 5,
  "picks_per_minute": 40,
  "belt": {
    "length_cm": 400,
    "width_cm": 80,
    "feed_kg_per_hour": 120,
    "meters_per_minute": [6, 12],
    "stations": [{ "at_cm": 100, "side": "left" }, { "at_cm": 250, "side": "right" }]
  },
  "materials": [
    { "name": "PET", "percent": 30, "item_grams": 50, "item_cm": 12,
      "bale": { "kg": 2, "price": 3.20, "limit_percent": 4, "lower_price": 1.60 } },
    { "name": "papel", "percent": 30, "item_grams": 100, "item_cm": 18,
      "bale": { "kg": 5, "price": 0.50, "limit_percent": 5, "lower_price": 0.20 } },
    { "name": "lata", "percent": 5, "item_grams": 20, "item_cm": 9,
      "bale": { "kg": 1, "price": 7.50, "limit_percent": 3, "lower_price": 5.00 } },
    { "name": "rejeito", "percent": 35, "item_grams": 120, "item_cm": 15 }
  ],
  "sorters": [
    { "name": "Rita", "reach_cm": 60 },
    { "name": "Zé", "reach_cm": 65, "picks_per_minute": 36 }
  ],
  "assignments": [
    { "name": "usual", "posts": [
      { "station": 1, "sorter": "Rita", "picks": ["PET", "lata"] },
      { "station": 2, "sorter": "Zé", "picks": ["PET", "lata"] }
    ] },
    { "name": "all", "posts": [
      { "station": 1, "sorter": "Rita", "picks": ["PET", "lata"] },
      { "station": 2, "sorter": "Zé", "picks": ["PET", "papel", "lata"] }
    ] },
    { "name": "light", "posts": [
      { "station": 1, "sorter": "Rita", "picks": ["PET"] },
      { "station": 2, "sorter": "Zé", "picks": ["lata"] }
    ] }
  ]
}
