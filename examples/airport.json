{
  "parties": [
    {"name": "solo", "people": 1, "bags": 1, "share": 20},
    {"name": "couple", "people": 2, "bags": 2, "share": 35},
    {"name": "cruise pair", "people": 2, "bags": 4, "share": 15},
    {"name": "family", "people": 4, "bags": 5, "share": 22},
    {"name": "group", "people": 6, "bags": 6, "share": 8}
  ],
  "boats": [
    {"name": "taxi", "seats": 10, "bags": 12}
  ],
  "rules": [
    {"name": "next solo", "window": 2, "max_people": 1},
    {"name": "next party", "window": 2, "max_passes": 1},
    {"name": "first of 3", "window": 3, "max_passes": 2},
    {"name": "largest of 3", "window": 3, "max_passes": 2, "pick": "largest"},
    {"name": "anyone of 4", "window": 4}
  ],
  "allowed": {"passes": 2, "percent": 50}
}
