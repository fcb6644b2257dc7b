// Builds small schedules for tests.
import time
import ./contract { Contract }
import ./schedule { Absence, Actor, Location, Scene, Schedule, Shoot }

pub const local = Contract { work_rate: 1000, wait_rate: 100, release_gap: 4 }
pub const visitor = Contract { ..local, travel_days: 1, travel_rate: 30 }

pub fn actor(contract: Contract, absent: [Int] = []) -> Actor {
  Actor { name: "Al", contract, absences: absent.map(day => Absence { first: day, last: day }) }
}

// Each word of `days` is a day: _ for a day off, or else its cast as letters from a, with ! if it's
// locked. A dot is a shooting day with nobody in it.
pub fn schedule_of(actors: [Actor], days: Str) -> Schedule {
  with_days(actors, days.words().map<Shoot?>(word => {
    if word == "_" { return none }
    cast = word.bytes.filter(mark => mark.is_letter()).map<Size>(letter => letter - 'a')
    Shoot([word], cast, is_locked: word.has('!'))
  }))
}

pub fn with_days(actors: [Actor], days: [Shoot?]) -> Schedule {
  Schedule("Test", "$", first_date(), copy actors, copy days)
}

// Each word of `days` is a shooting day, and each of its letters is a scene with no cast. Scene b
// comes after scene a, and scene p is at the pier, which is `shut` on some days.
pub fn scenes_on(days: Str, shut: [Int] = []) -> Schedule {
  pier = Location { name: "The pier", absences: shut.map(day => Absence { first: day, last: day }) }
  scenes: Map<Text, Scene> = Map.of_pairs([
    ("a", Scene { cast: [] }),
    ("b", Scene { cast: [], after: ["a"] }),
    ("c", Scene { cast: [] }),
    ("p", Scene { cast: [], location: 0 }),
  ])

  shoots = days.words().map<Shoot?>(word => Shoot(letters(word), []))
  Schedule("Test", "$", first_date(), [], shoots, locations: [pier], scenes: scenes)
}

fn letters(word: Str) -> List<Text> {
  word.bytes.filter(mark => mark.is_letter()).map(letter => "{Char(letter)}")
}

fn first_date() -> time.Date { time.Date.of(2027, 3, 1) else panic("that's a date") }
