{
  "ranges": [
    {"id": 1, "name": "Great Massif", "females": 30, "males": 25},
    {"id": 2, "name": "North Spur", "females": 4, "males": 3},
    {"id": 3, "name": "East Ridge", "females": 9, "males": 7},
    {"id": 4, "name": "Lone Peak", "females": 2, "males": 2},
    {"id": 5, "name": "West Crags", "females": 3, "males": 2}
  ],
  "corridors": [
    {"id": 1, "name": "Eagle Pass"},
    {"id": 2, "name": "Ibex Saddle"},
    {"id": 3, "name": "Juniper Gap"},
    {"id": 4, "name": "Marmot Pass"},
    {"id": 5, "name": "Shepherd's Col"}
  ],
  "rates": {
    "birth": {"low": 0.6, "high": 0.85},
    "litter_size": {"low": 1.9, "high": 2.4},
    "cub_survival": {"low": 0.68, "high": 0.82},
    "wanderer_survival": {"low": 0.6, "high": 0.8},
    "resident_survival": {"low": 0.83, "high": 0.9}
  },
  "territory": {"prey": 200, "min_habitat": 0.3, "max_km2": 500},
  "movement": {"female_walk_km": 60, "male_walk_km": 120, "straight_km": 20, "mate_reach_km": 25}
}
