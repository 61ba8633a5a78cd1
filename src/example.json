{
  "shift_minutes": 240,
  "picks_per_minute": 32,
  "seconds_per_pick": 1,
  "mistake_percent": 2,
  "income_for_evenness_percent": 2,
  "belt": {
    "length_cm": 800,
    "width_cm": 80,
    "feed_kg_per_hour": 600,
    "meters_per_minute": [6, 10, 14, 18, 24],
    "stations": [
      { "at_cm": 150, "side": "left", "bins": 3 },
      { "at_cm": 250, "side": "right", "bins": 3 },
      { "at_cm": 350, "side": "left", "bins": 3 },
      { "at_cm": 450, "side": "right", "bins": 3 },
      { "at_cm": 550, "side": "left", "bins": 3 },
      { "at_cm": 650, "side": "right", "bins": 3 }
    ]
  },
  "materials": [
    { "name": "papelão", "percent": 30, "item_grams": 150, "item_cm": 30,
      "bale": { "kg": 150, "price": 0.70, "limit_percent": 5, "lower_price": 0.35 } },
    { "name": "papel", "percent": 14, "item_grams": 60, "item_cm": 18,
      "bale": { "kg": 120, "price": 0.50, "limit_percent": 5, "lower_price": 0.20 } },
    { "name": "PET", "percent": 16, "item_grams": 40, "item_cm": 15,
      "bale": { "kg": 80, "price": 3.20, "limit_percent": 4, "lower_price": 1.60 } },
    { "name": "PEAD", "percent": 9, "item_grams": 70, "item_cm": 16,
      "bale": { "kg": 80, "price": 2.40, "limit_percent": 5, "lower_price": 1.20 } },
    { "name": "filme", "percent": 7, "item_grams": 30, "item_cm": 22,
      "bale": { "kg": 80, "price": 1.10, "limit_percent": 6, "lower_price": 0.40 } },
    { "name": "latinha", "percent": 2, "item_grams": 15, "item_cm": 9,
      "bale": { "kg": 60, "price": 7.50, "limit_percent": 3, "lower_price": 5.00 } },
    { "name": "rejeito", "percent": 22, "item_grams": 90, "item_cm": 15 }
  ],
  "sorters": [
    { "name": "Ana", "reach_cm": 60, "accepts_rhythm": true },
    { "name": "Bruno", "reach_cm": 70, "accepts_rhythm": true },
    { "name": "Cida", "reach_cm": 50, "picks_per_minute": 26, "accepts_rhythm": true },
    { "name": "Davi", "reach_cm": 65, "accepts_rhythm": true },
    { "name": "Edna", "reach_cm": 55, "accepts_rhythm": true },
    { "name": "João", "reach_cm": 65 }
  ],
  "assignments": [
    { "name": "usual", "posts": [
      { "station": 1, "sorter": "Ana", "picks": ["papelão"] },
      { "station": 2, "sorter": "Bruno", "picks": ["papelão", "papel"] },
      { "station": 3, "sorter": "Cida", "picks": ["PEAD"] },
      { "station": 4, "sorter": "Davi", "picks": ["PET"] },
      { "station": 5, "sorter": "Edna", "picks": ["filme"] },
      { "station": 6, "sorter": "João", "picks": ["latinha"] }
    ] }
  ]
}
