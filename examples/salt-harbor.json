{
  "title": "Salt Harbor, episodes 1 and 2",
  "currency": "$",
  "cast": [
    {"name": "Mara Quinn", "role": "Detective Ruth Vale",
      "contract": {"work_rate": 2400, "wait_rate": 1200}},
    {"name": "Tomás Ibarra", "role": "Sergeant Okafor",
      "contract": {"work_rate": 1650, "wait_rate": 825, "release_gap": 10}},
    {"name": "Edith Lindqvist", "role": "Judge Harrow",
      "contract": {"work_rate": 3200, "wait_rate": 1600, "release_gap": 10,
        "travel": {"days": 2, "rate": 800}, "pays_days_off": true},
      "unavailable": ["2027-02-27/2027-03-01"]},
    {"name": "Kwame Adjei", "role": "The harbor master",
      "contract": {"work_rate": 1246.50, "wait_rate": 623.25, "release_gap": 7,
        "travel": {"days": 1, "rate": 400}}},
    {"name": "Noor Haddad", "role": "Lena Marsh",
      "contract": {"work_rate": 1400, "wait_rate": 700, "release_gap": 7},
      "unavailable": ["2027-03-22/2027-03-26"]},
    {"name": "Jun Watanabe", "role": "Dr. Pell",
      "contract": {"work_rate": 1100, "wait_rate": 550, "release_gap": 5}},
    {"name": "Colm Brady", "role": "Old Finch",
      "contract": {"work_rate": 980, "wait_rate": 490, "release_gap": 10,
        "travel": {"days": 1, "rate": 245}},
      "unavailable": ["2027-03-01", "2027-03-25"]},
    {"name": "Ivy Sandoval", "role": "The girl on the pier",
      "contract": {"work_rate": 640, "wait_rate": 320, "release_gap": 5}}
  ],
  "scenes": [
    {"id": "1", "cast": ["Ivy Sandoval"]},
    {"id": "2", "cast": ["Mara Quinn", "Tomás Ibarra"]},
    {"id": "3", "cast": ["Mara Quinn", "Kwame Adjei"]},
    {"id": "4", "cast": ["Tomás Ibarra", "Kwame Adjei"]},
    {"id": "5", "cast": ["Mara Quinn", "Jun Watanabe"]},
    {"id": "6", "cast": ["Noor Haddad", "Tomás Ibarra"]},
    {"id": "7", "cast": ["Mara Quinn", "Edith Lindqvist"]},
    {"id": "8", "cast": ["Noor Haddad", "Colm Brady"]},
    {"id": "9", "cast": ["Mara Quinn", "Noor Haddad"]},
    {"id": "10", "cast": ["Mara Quinn", "Tomás Ibarra", "Jun Watanabe"]},
    {"id": "11", "cast": ["Colm Brady", "Ivy Sandoval"]},
    {"id": "12", "cast": ["Mara Quinn"]},
    {"id": "12A", "cast": ["Mara Quinn", "Colm Brady"]},
    {"id": "13", "cast": ["Edith Lindqvist", "Noor Haddad"]},
    {"id": "14", "cast": ["Edith Lindqvist", "Mara Quinn", "Tomás Ibarra"]},
    {"id": "15", "cast": ["Tomás Ibarra"]},
    {"id": "16", "cast": ["Mara Quinn", "Noor Haddad"]},
    {"id": "17", "cast": ["Kwame Adjei", "Colm Brady"]},
    {"id": "18", "cast": ["Mara Quinn", "Jun Watanabe"]},
    {"id": "19", "cast": ["Tomás Ibarra", "Kwame Adjei"]},
    {"id": "20", "cast": ["Mara Quinn", "Tomás Ibarra", "Kwame Adjei"]},
    {"id": "21", "cast": ["Mara Quinn", "Ivy Sandoval"]},
    {"id": "22", "cast": []}
  ],
  "days": [
    {"date": "2027-03-01", "scenes": ["1", "2"], "locked": true},
    {"date": "2027-03-02", "scenes": ["3", "4"]},
    {"date": "2027-03-03", "scenes": ["5", "6"]},
    {"date": "2027-03-04", "scenes": ["7"]},
    {"date": "2027-03-05", "scenes": ["9", "12"]},
    {"date": "2027-03-08", "scenes": ["8", "11"]},
    {"date": "2027-03-09", "scenes": ["10"]},
    {"date": "2027-03-10", "scenes": ["12A", "15", "22"]},
    {"date": "2027-03-11", "scenes": ["13"], "locked": true},
    {"date": "2027-03-12", "scenes": ["14"], "locked": true},
    {"date": "2027-03-15", "scenes": ["16"]},
    {"date": "2027-03-16", "scenes": ["15"]},
    {"date": "2027-03-17", "scenes": ["17"]},
    {"date": "2027-03-18", "scenes": ["18"]},
    {"date": "2027-03-19", "scenes": ["19"]},
    {"date": "2027-03-22", "scenes": ["20"]},
    {"date": "2027-03-23", "scenes": ["20", "21"], "locked": true}
  ]
}
