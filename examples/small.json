{
  "parties": [
    {"name": "solo", "people": 1, "bags": 0, "share": 1},
    {"name": "couple", "people": 2, "bags": 0, "share": 1}
  ],
  "boats": [{"name": "taxi", "seats": 2, "bags": 0}],
  "rules": [{"name": "next", "window": 2}],
  "allowed": {"passes": 1}
}
