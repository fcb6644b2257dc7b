import ./productions { pier, two_actors }

// Reads the source with one text replaced. Returns the refusal's words, or "accepted".
fn verdict_on(old_text: Str, new_text: Str, source: Str = two_actors) -> Text {
  _ = read_schedule(source.replace(old_text, new_text)) catch e { return e.message }
  "accepted"
}

// The sample, with one of its rates written another way, and that field's path.
fn with_rate(field: Int, written: Str) -> (Text, Text) {
  (name, given, path) = [
    ("work_rate", "1000.05", "cast[0].contract.work_rate"),
    ("wait_rate", "500", "cast[0].contract.wait_rate"),
    ("work_rate", "9", "cast[1].contract.work_rate"),
    ("wait_rate", "8", "cast[1].contract.wait_rate"),
    ("rate", "0.5", "cast[1].contract.travel.rate"),
  ][field]
  (two_actors.replace("\"{name}\": {given}", "\"{name}\": {written}"), path)
}

// Each list has the ways to type one letter.
const letters: List<List<Text>> = [
  ["i", "I", "ı", "İ", "I\u{307}", "i\u{307}", "ı\u{307}"],
  ["í", "Í", "I\u{301}", "ı\u{301}", "İ\u{301}"],
  ["ị", "Ị", "ı\u{323}", "İ\u{323}", "I\u{323}\u{307}"],
  ["í\u{307}"],
  ["î", "Î", "i\u{302}"],
  ["z", "Z"],
  ["ż", "Ż", "z\u{307}"],
  ["ş", "Ş", "S\u{327}"],
  ["s", "S"],
]

// --- What a schedule holds ---

test "days go in date order, with room for travel, and each actor is in a day's cast once" {
  schedule = read_schedule(two_actors)
  expect "{schedule.first_date}" == "2027-02-27"
  expect schedule.days
    == [none, Shoot(["1"], [0]), none, Shoot(["1", "2A"], [0, 1], is_locked: true), none]
  expect schedule.days[3]?.cast == [0, 1]
  expect schedule.rows().map(row => row.total()) == [200_010, 1000]
}

test "each term of a contract is read" {
  expect read_schedule(two_actors).actors[1] == Actor {
    name: "Bo",
    role: "Guard",
    contract: Contract {
      work_rate: 900,
      wait_rate: 800,
      travel_rate: 50,
      travel_days: 1,
      release_gap: 7,
      pays_days_off: true,
    },
    absences: [Absence { first: -26, last: 2 }, Absence { first: 4, last: 4 }],
  }
}

test "a scene has its orders as written, and a location that's matched as an actor is" {
  schedule = read_schedule(pier)
  expect schedule.locations == [
    Location { name: "Café" },
    Location { name: "The pier", absences: [Absence { first: 1, last: 2 }] },
  ]
  expect schedule.scenes.keys() == ["1", "4", "3"]
  expect schedule.scenes.values() == [
    Scene { cast: [0], location: 0 },
    Scene { cast: [], location: 1, after: ["3", "1"] },
    Scene { cast: [0] },
  ]
}

// --- The calendar ---

test "the longest trip fits at both ends, whoever it belongs to, and all of it is paid" {
  source =
    two_actors.replace(`"wait_rate": 500`, `"wait_rate": 500, "travel": {"days": 3, "rate": 1}`)
  schedule = read_schedule(source)
  expect "{schedule.first_date}" == "2027-02-25" and schedule.days.size == 9
  expect schedule.rows().map(row => row.cost(:travel)) == [600, 100]
}

test "a schedule needs a shooting day" {
  expect read_schedule(`{"cast": [], "scenes": [], "days": []}`) fails Invalid {
    message: "there are no shooting days",
  }
}

test "a calendar that's too long is refused with its dates, as far as there are dates to give" {
  expect verdict_on("2027-02-28", "0027-02-28")
    == "the calendar would run from 0027-02-27 to 2027-03-03, which is 730490 days, and the most is 1830"
  expect verdict_on(`"days": 1`, `"days": 740405`)
    == "the calendar would run from 0000-01-01 to 4054-04-29, which is 1480813 days, and the most is 1830"
  expect verdict_on(`"days": 1`, `"days": 740406`) == "the travel days run off the calendar"
}

// --- Names, scenes and orders ---

test "names that are repeated or unknown are refused" {
  expect verdict_on(`"name": "Bo"`, `"name": "zoë"`) == `"zoë" is in the cast twice`
  expect verdict_on(`["Bo",`, `["Al",`) == `scene 2A needs "Al", who isn't in the cast`
  expect verdict_on(`"id": "2A"`, `"id": "1"`) == "scene 1 is listed twice"
  expect verdict_on(`["1"]`, `["3"]`) == "2027-02-28 has scene 3, which isn't in the scenes"
  expect verdict_on("2027-02-28", "2027-03-02") == "2027-03-02 is listed twice"
}

test "a location that's unknown, blank or doubled is refused" {
  expect verdict_on(" the PIER", "Pier", pier)
    == `scene 4 is at "Pier", which isn't in the locations`
  expect verdict_on(" the PIER", " ", pier) == `"scenes[1].location": can't be blank`
  expect verdict_on("Café", "", pier) == `"locations[0].name": can't be blank`
  expect verdict_on("Café", "the pier ", pier) == `"The pier" is in the locations twice`
}

test "two names are one actor or location just when they have the same letters" {
  (one, other) = (each(0..letters.size), each(0..letters.size))
  before = each("", "Ali")
  listed = "{before}{letters[one][each(0..letters[one].size)]}k"
  named = "{before}{letters[other][each(0..letters[other].size)]}k"

  actor = two_actors.replace(`"name": "Bo"`, "\"name\": \"{listed}\"")
  place = pier.replace("The pier", listed)
  outcomes = [
    verdict_on(`["Bo",`, "[\"{named}\",", actor),
    verdict_on(" the PIER", named, place),
    verdict_on("Zoë", named, actor.replace("ZOË", "Zoë").replace(`"Bo"`, "\"{listed}\"")),
    verdict_on("Café", named, place.replace(`CAFE\u0301`, named).replace(" the PIER", listed)),
  ]

  expect outcomes
    == if one == other {
      [
        "accepted",
        "accepted",
        "\"{listed}\" is in the cast twice",
        "\"{listed}\" is in the locations twice",
      ]
    } else {
      [
        "scene 2A needs \"{named}\", who isn't in the cast",
        "scene 4 is at \"{named}\", which isn't in the locations",
        "accepted",
        "accepted",
      ]
    }
}

test "a scene can't come after itself or an unknown scene, but a circle is accepted" {
  expect verdict_on(`"3", "1"`, `"3", "4"`, pier) == "scene 4 can't come after itself"
  expect verdict_on(`"3", "1"`, `"3", "44"`, pier)
    == "scene 4 comes after scene 44, which isn't in the scenes"
  expect verdict_on(`"id": "3"`, `"id": "3", "after": ["4"]`, pier) == "accepted"
}

// --- Terms and rates ---

test "a term that's misspelled or out of range is refused" {
  expect verdict_on("release_gap", "release")
    == `"cast[1].contract.release": line 6: the name at column 9 isn't allowed here. Did you mean release_gap?`
  expect verdict_on("1000.05", "1000.055")
    == `"cast[0].contract.work_rate": must have at most 2 digits after the point`
  expect verdict_on("1000.05", "-1") == `"cast[0].contract.work_rate": can't be negative`
  expect verdict_on(`: 7`, `: 0`) == `"cast[1].contract.release_gap": must be at least 1`
  expect verdict_on("2027-02-01/", "2027-04-01/")
    == `"cast[1].unavailable[0]": must be a date, or two in order, as in 2027-03-01/2027-03-05`
  expect verdict_on("2027-02-28", "2027-02-29")
    == `"days[1].date": must be a date, such as 2026-01-02`
  expect verdict_on("1000.05", "90000000000000000") == "the rates are too large to add up"
  expect verdict_on(`"days": 1`, `"days": 9223372036854775807`)
    == "the travel days run off the calendar"
}

test "a rate is paid as it's written with up to two places, and refused with any more" {
  whole = each(0, 1, 1200)
  places = each(
    "",
    ".0",
    ".5",
    ".00",
    ".20",
    ".05",
    ".000",
    ".200",
    ".250",
    ".255",
    ".2000000000000000000000",
  )
  number = "{whole}{places}"
  field = each(0..5)
  (source, path) =
    with_rate(field, each(number, "\"{number}\"", "\"{number.replace(".", `\u002e`)}\""))

  if places.size > ".00".size {
    expect read_schedule(source) fails Invalid {
      message: "\"{path}\": must have at most 2 digits after the point",
    }
  } else {
    rates = read_schedule(source).actors
        .flat_map(actor => { [actor.contract.work_rate, actor.contract.wait_rate] })
      + [read_schedule(source).actors[1].contract.travel_rate]
    expect rates[field] == "{whole}{places.trim_prefix(".").pad_end(2, '0')}".to_int()
  }
}

test "a third place is refused in the same words whatever its digit, if the rate is bad anyway" {
  start = each("-1.20", `"-1.20`, "99999999999999999999.00", `"+1.20`, `".20`, `"1.200.00`)
  end = if start.starts_with("\"") { "\"" } else { "" }
  expect verdict_on("1000.05", "{start}0{end}") == verdict_on("1000.05", "{start}5{end}")
}

test "a number with an exponent goes by its value" {
  for (written, cents) in [("1.200e3", 120_000), ("1.200E0", 120), ("1.2500e+1", 1250)] {
    expect read_schedule(with_rate(0, written).0).actors[0].contract.work_rate == cents
  }

  expect verdict_on("1000.05", "1.255e0") == `"cast[0].contract.work_rate": is out of range`
}

// --- Any input ---

test "damaged input is read or refused, and never panics" (position: u16, new_byte: u8?) {
  var source = copy two_actors.bytes
  index = Int(position) % source.size
  if new_byte is some(byte) { source[index] = byte } else { source.truncate(index) }
  _ = read_schedule(source) catch _ { return }
}
