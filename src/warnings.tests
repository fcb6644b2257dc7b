import ./input
import ./productions { pier, two_actors }

fn warnings_for(source: Str) -> List<Text> { find(input.read_schedule(source)) }

test "work and travel on an unavailable date are reported, at either end of an absence" {
  expect warnings_for(two_actors) == [
    "Bo has to travel on 2027-03-01, but is unavailable",
    "Bo has to travel on 2027-03-03, but is unavailable",
  ]
  expect warnings_for(two_actors.replace(`"2027-02-01/2027-03-01", "2027-03-03"`, `"2027-03-02"`))
    == ["Bo has to work on 2027-03-02, but is unavailable"]
}

test "being held through an unavailable date is no clash" {
  source = two_actors.replace(`"name": "Zoë",`, `"name": "Zoë", "unavailable": ["2027-03-01"],`)
  expect warnings_for(source) == warnings_for(two_actors)
}

test "a scene that's on no day is reported" {
  expect warnings_for(two_actors.replace(`["1", "2A"]`, `["1"]`))
    == ["scene 2A isn't on any day, so the costs leave it out"]
}

test "actors' far-off entries follow, in the cast's order, even for an actor who is in no scene" {
  source = two_actors
    .replace(`["1", "2A"]`, `["1"]`)
    .replace(`"name": "Zoë",`, `"name": "Zoë", "unavailable": ["9999-12-31", "2027-03-02"],`)
    .replace(`"2027-03-03"`, `"0000-01-01/0000-01-01", "2026-03-03"`)
  expect warnings_for(source) == [
    "Zoë has to work on 2027-03-02, but is unavailable",
    "scene 2A isn't on any day, so the costs leave it out",
    "Zoë is unavailable on 9999-12-31, which is far from the shoot",
    "Bo is unavailable on 0000-01-01 and 1 more, which are far from the shoot",
  ]
}

test "a scene has its location's clashes by date, then its broken orders as written, once each" {
  source = pier
    .replace(`["3", "1"]`, `["3", "1", "3"]`)
    .replace(`"scenes": ["4"]`, `"scenes": ["4", "4"]`)
    .replace(`"scenes": ["3"]`, `"scenes": ["1", "3", "4"]`)
  expect warnings_for(source) == [
    "scene 4 is on 2027-03-02, but The pier is unavailable",
    "scene 4 is on 2027-03-03, but The pier is unavailable",
    "scene 4 starts before scene 3 is finished",
    "scene 4 starts before scene 1 is finished",
  ]
}

test "the scenes' warnings follow the actors', and the locations' far-off entries come last" {
  source = pier
    .replace(`"name": "Ann"`, `"name": "Ann", "unavailable": ["2026-03-02"]`)
    .replace(`"name": "Café"`, `"name": "Café", "unavailable": ["2028-03-01", "2026-03-01"]`)
    .replace(`"scenes": ["3"]`, `"scenes": []`)
  expect warnings_for(source) == [
    "scene 3 isn't on any day, so the costs leave it out",
    "Ann is unavailable on 2026-03-02, which is far from the shoot",
    "scene 4 is on 2027-03-02, but The pier is unavailable",
    "Café is unavailable on 2028-03-01 and 1 more, which are far from the shoot",
  ]
}

test "orders through scenes on no day follow the written ones, as the scenes are listed, once each" {
  source = """
    \{"cast": [], "scenes": [\{"id": "c", "cast": []}, \{"id": "a", "cast": []},
      \{"id": "b", "cast": [], "after": ["e"]}, \{"id": "d", "cast": []}, \{"id": "e", "cast": []},
      \{"id": "1", "cast": [], "after": ["x", "d", "y"]},
      \{"id": "x", "cast": [], "after": ["b", "d", "1", "y"]},
      \{"id": "y", "cast": [], "after": ["a", "b", "c", "x"]}],
    "days": [\{"date": "2027-03-01", "scenes": ["1"]},
      \{"date": "2027-03-02", "scenes": ["a", "b", "c", "d", "e", "1"]}]}
    """
  expect warnings_for(source)[2..]
    == ["d", "c", "a", "b"].map(id => "scene 1 starts before scene {id} is finished")[..]
}
