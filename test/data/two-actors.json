{
  "cast": [
    {"name": "Zoë", "contract": {"work_rate": 1000.05, "wait_rate": 500}},
    {"name": "Bo", "role": "Guard", "unavailable": ["2027-02-01/2027-03-01", "2027-03-03"],
      "contract": {"work_rate": 9, "wait_rate": 8, "travel": {"days": 1, "rate": 0.5},
        "release_gap": 7, "pays_days_off": true}}
  ],
  "scenes": [{"id": "1", "cast": ["Zoë"]}, {"id": "2A", "cast": ["Bo", "ZOË"]}],
  "days": [
    {"date": "2027-03-02", "scenes": ["1", "2A"], "locked": true},
    {"date": "2027-02-28", "scenes": ["1"]}
  ]
}
