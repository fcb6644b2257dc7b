// Productions' files, for tests.

pub const two_actors: Str = embed "../test/data/two-actors.json"
pub const pier: Str = embed "../test/data/pier.json"
pub const seven_days: Str = embed "../test/data/seven-days.json"
pub const salt_harbor: Str = embed "../examples/salt-harbor.json"

// Ann is the only actor. Unless it's changed, she works on the first and the last of three days.
// - Each word of `scenes` is an id, with * if she's in that scene.
// - Each word of `days` is a date in March 2027, from `start` on. It's _ for a day off, a dot for a
//   shooting day with no scenes, or else its scenes with commas between, and ! if it's locked.
// - Each pair in `after` is a scene and one that it comes after.
// - `terms` and `fields` are more JSON, for her contract and for the top level.
pub fn anns_shoot(
  scenes: Str = "1* 2 3*",
  days: Str = "1 2 3",
  start: Int = 1,
  after: [(Str, Str)] = [],
  work_rate: Str = "900",
  wait_rate: Str = "450",
  terms: Str = "",
  unavailable: [Str] = [],
  fields: Str = "",
) -> Text {
  contract = object(["\"work_rate\": {work_rate}", "\"wait_rate\": {wait_rate}", terms])
  ann = object([
    `"name": "Ann"`,
    optional_list("unavailable", unavailable),
    "\"contract\": {contract}",
  ])
  scene_entries = scenes.words().map(word => scene_entry(word, after))

  var day_entries = List<Text>()
  for at, word in days.words().list() {
    if word != "_" { day_entries.push(day_entry(start + at, word)) }
  }

  object([
    fields,
    "\"cast\": [{ann}]",
    "\"scenes\": [{scene_entries.join(", ")}]",
    "\"days\": [{day_entries.join(", ")}]",
  ])
}

pub fn travel(days: Int, rate: Str) -> Text { "\"travel\": \{\"days\": {days}, \"rate\": {rate}}" }

// Adds fields to the scene with this id.
pub fn with_fields(source: Str, id: Str, fields: Str) -> Text {
  source.replace("\"id\": \"{id}\"", "\"id\": \"{id}\", {fields}")
}

fn scene_entry(word: Str, after: [(Str, Str)]) -> Text {
  id = word.trim_suffix("*")
  cast = if word.has('*') { `"cast": ["Ann"]` } else { `"cast": []` }
  earlier = after.filter(order => order.0 == id).map(order => order.1)
  object(["\"id\": \"{id}\"", cast, optional_list("after", earlier)])
}

fn day_entry(day: Int, word: Str) -> Text {
  ids = word.trim_suffix("!").split(',').filter(id => id != ".")
  lock = if word.has('!') { `"locked": true` } else { "" }
  object(["\"date\": \"2027-03-{day.zero_pad(2)}\"", list("scenes", ids), lock])
}

fn object(fields: [Text]) -> Text { "\{{fields.filter(field => field != "").join(", ")}}" }

fn list(name: Str, items: [Str]) -> Text {
  "\"{name}\": [{items.map(item => "\"{item}\"").join(", ")}]"
}

fn optional_list(name: Str, items: [Str]) -> Text {
  if items.is_empty() { "" } else { list(name, items) }
}
