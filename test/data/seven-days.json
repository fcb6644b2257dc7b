{
  "cast": [
    {"name": "Ann", "contract": {"work_rate": 900, "wait_rate": 450}},
    {"name": "Bo", "contract": {"work_rate": 600, "wait_rate": 300}},
    {"name": "Cy", "contract": {"work_rate": 400, "wait_rate": 100}}
  ],
  "scenes": [
    {"id": "1", "cast": ["Ann"]},
    {"id": "2", "cast": ["Bo"]},
    {"id": "3", "cast": ["Cy"]},
    {"id": "4", "cast": ["Ann"]},
    {"id": "5", "cast": ["Bo"]},
    {"id": "6", "cast": ["Cy"]},
    {"id": "7", "cast": ["Ann"]}
  ],
  "days": [
    {"date": "2027-03-01", "scenes": ["1"], "locked": true},
    {"date": "2027-03-02", "scenes": ["2"]},
    {"date": "2027-03-03", "scenes": ["3"]},
    {"date": "2027-03-04", "scenes": ["4"]},
    {"date": "2027-03-05", "scenes": ["5"]},
    {"date": "2027-03-08", "scenes": ["6"]},
    {"date": "2027-03-09", "scenes": ["7"]}
  ]
}
