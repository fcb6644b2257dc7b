// Matches what each scene names to the cast, the locations and the other scenes.
import ../schedule { Scene, sets_only }
import ./faithful { has_scenes }
import ./names { name_key }
import ./production { Invalid, Name, Production, SceneEntry }

// Returns each scene by its id, with the names in it matched to the cast and the locations.
pub fn scenes_of(production: Production) -> Map<Text, Scene> {
  claim if succeeds {
    sets_only(production.locations.size, result) and every _, scene in result {
      every actor in scene.cast { actor < production.cast.size }
    }
  }

  claim if succeeds { has_scenes(result, production.scenes, production.locations) }

  actors = positions_of(production.cast.map(entry => entry.name), "the cast")
  locations = positions_of(production.locations.map(entry => entry.name), "the locations")
  ids = Set.of(production.scenes.map<Text>(entry => entry.id))

  var scenes = Map<Text, Scene>()
  for at, entry in production.scenes {
    invariant has_scenes(scenes, production.scenes[..at], production.locations)

    if scenes.has(entry.id) { fail Invalid { message: "scene {entry.id} is listed twice" } }
    cast = entry.cast.map(name => {
      actors.get(name_key(name))
        else fail Invalid { message: "scene {entry.id} needs \"{name}\", who isn't in the cast" }
    })

    check_after(entry, ids)
    scenes[entry.id] = Scene { cast, location: location_of(entry, locations), after: entry.after }
  }

  scenes
}

// Returns each name's position in the list, by the key that names are matched on.
fn positions_of(names: [Name], list: Str) -> Map<Text, Size> {
  claim if succeeds {
    every key, position in result { position < names.size and name_key(names[position]) == key }
  }

  var positions = Map<Text, Size>()
  for position, name in names {
    key = name_key(name)
    if positions.has(key) { fail Invalid { message: "\"{name}\" is in {list} twice" } }
    positions[key] = position
  }

  positions
}

fn location_of(entry: SceneEntry, locations: Map<Text, Size>) -> Size? {
  name = try entry.location
  locations.get(name_key(name))
    else fail Invalid { message: "scene {entry.id} is at \"{name}\", which isn't in the locations" }
}

fn check_after(entry: SceneEntry, ids: Set<Text>) {
  for id in entry.after {
    if id == entry.id {
      fail Invalid { message: "scene {id} can't come after itself" }
    }

    if not ids.has(id) {
      fail Invalid { message: "scene {entry.id} comes after scene {id}, which isn't in the scenes" }
    }
  }
}
