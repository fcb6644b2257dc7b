{
  "cast": [{"name": "Ann", "contract": {"work_rate": 900, "wait_rate": 450.50}}],
  "locations": [{"name": "Café"}, {"name": "The pier", "unavailable": ["2027-03-02/2027-03-03"]}],
  "scenes": [
    {"id": "1", "cast": ["Ann"], "location": "CAFE\u0301"},
    {"id": "4", "cast": [], "location": " the PIER", "after": ["3", "1"]},
    {"id": "3", "cast": ["Ann"]}
  ],
  "days": [
    {"date": "2027-03-01", "scenes": ["1"], "locked": true},
    {"date": "2027-03-02", "scenes": ["4"]},
    {"date": "2027-03-03", "scenes": ["3"]}
  ]
}
