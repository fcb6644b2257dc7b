// Builds small schedules for tests.
import time
import ./contract { Contract }
import ./schedule { Absence, Actor, Schedule, Shoot }

pub const local = Contract { work_rate: 1000, wait_rate: 100, release_gap: 4 }
pub const visitor = Contract { ..local, travel_days: 1, travel_rate: 30 }

pub fn actor(contract: Contract, absent: [Int] = []) -> Actor {
  Actor { name: "Al", contract, absences: absent.map(day => Absence { first: day, last: day }) }
}

// Each word of `days` is a day: _ for a day off, or else its cast as letters from a, with ! if it's
// locked. A dot is a shooting day with nobody in it.
pub fn schedule_of(actors: [Actor], days: Str) -> Schedule {
  with_days(actors, days.words().map<Shoot?>(word => {
    if word == "_" { return none }
    cast = word.bytes.filter(mark => mark.is_letter()).map<Size>(letter => letter - 'a')
    Shoot([word], cast, is_locked: word.has('!'))
  }))
}

pub fn with_days(actors: [Actor], days: [Shoot?]) -> Schedule {
  first_date = time.Date.of(2027, 3, 1) else panic("that's a date")
  Schedule("Test", "$", first_date, copy actors, copy days)
}
