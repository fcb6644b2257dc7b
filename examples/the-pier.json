{
  "title": "The Pier",
  "currency": "£",
  "cast": [
    {"name": "Ann Lee", "role": "Ruth", "unavailable": ["2027-03-08", "2027-03-15/2027-03-19"],
      "contract": {"work_rate": 900, "wait_rate": 450.50, "release_gap": 7,
        "travel": {"days": 1, "rate": 200}}}
  ],
  "scenes": [{"id": "1", "cast": ["Ann Lee"]}, {"id": "2", "cast": []}, {"id": "3", "cast": ["Ann Lee"]}],
  "days": [
    {"date": "2027-03-01", "scenes": ["1"], "locked": true},
    {"date": "2027-03-02", "scenes": ["2"]},
    {"date": "2027-03-03", "scenes": ["3"]}
  ]
}
