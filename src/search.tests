import ./contract { Contract }
import ./samples { actor, local, schedule_of, visitor, with_days }
import ./schedule { Actor, Shoot }

fn suggestion(first: Size, second: Size, saving: Int) -> Suggestion {
  Suggestion { swap: Swap { first, second }, saving }
}

test "the swap that closes a gap is found, and the earliest wins a tie" {
  expect best_swap(schedule_of([actor(local)], "a . . a")) == suggestion(0, 2, 200)
}

test "a lock or an absence leaves the next best swap" {
  expect best_swap(schedule_of([actor(local)], "a! . . a")) == suggestion(1, 3, 200)
  expect best_swap(schedule_of([actor(local, absent: [1])], "a! . . a")) == suggestion(2, 3, 100)
}

test "a swap can save by widening a gap until it's a release" {
  expect best_swap(schedule_of([actor(visitor)], "_ a! .! .! .! a . _")) == suggestion(5, 6, 240)
}

test "with cheapest gaps, a swap is priced on the cheaper way through the gaps before and after" {
  distant = Contract { ..visitor, travel_rate: 400 }
  days = "_ a! . _ _ _ . a _"
  expect best_swap(schedule_of([actor(distant)], days)) == suggestion(2, 7, 800)
  expect best_swap(schedule_of([actor(Contract { ..distant, cheapest_gaps: true })], days))
    == suggestion(2, 7, 200)
}

test "an actor who is in two of a day's scenes saves only once by moving" {
  expect best_swap(schedule_of([actor(local)], "aa . . a")) == suggestion(0, 2, 200)
}

test "nothing is suggested unless it saves money" {
  expect best_swap(schedule_of([actor(local)], "a a . .")) is none
  expect best_swap(schedule_of([actor(local)], "a! . . a!")) is none
  expect best_swap(schedule_of([], ".")) is none
}

// What follows is a slow model, written from the rules' words. It uses none of the program's code.

type Small = Int where 0 <= it <= 6
type Trip = Int where 0 <= it <= 2
type Date = Int where 0 <= it <= 17

data Person {
  wait_rate: u8,
  travel_rate: u8,
  trip: Trip,
  minimum: Small?,
  pays_days_off: Bool,
  cheapest_gaps: Bool,
  absent: [Date; 2],
}

// A day is locked one time in seven, and is a day off as often.
data Day { kind: Small, has: [Bool; 3] }

fn Day.is_off(self) -> Bool { @kind == 5 }
fn Day.is_locked(self) -> Bool { @kind == 6 }

// Returns W for work, T for travel, H for a paid wait, and a space for an unpaid day.
fn model_letters(person: Person, who: Int, days: [Day]) -> List<Char> {
  var letters = List.filled<Char>(days.size, ' '), work = List<Int>()
  for at, day in days {
    if not day.is_off() and day.has[who] { work.push(at) }
  }

  for at in work {
    for near in at - person.trip..=at + person.trip { letters[near] = 'T' }
  }

  for n in 1..work.size {
    gap = work[n] - work[n - 1] - 1
    paid_days =
      days[work[n - 1] + 1..work[n]].count(day => person.pays_days_off or not day.is_off())
    stays =
      person.cheapest_gaps and paid_days * person.wait_rate < 2 * person.trip * person.travel_rate
    may_leave = person.minimum is some(least) and gap >= least and gap > 2 * person.trip
    if may_leave and not stays { continue }
    for at in work[n - 1] + 1..work[n] {
      letters[at] = if days[at].is_off() and not person.pays_days_off { ' ' } else { 'H' }
    }
  }

  for at in work { letters[at] = 'W' }
  letters
}

fn model_cost(people: [Person], days: [Day]) -> Int {
  var cents = 0
  for who, person in people {
    for letter in model_letters(person, who, days) {
      if letter == 'W' { cents += 1000 }
      if letter == 'T' { cents += person.travel_rate }
      if letter == 'H' { cents += person.wait_rate }
    }
  }

  cents
}

// A day of travel is for the working day that's nearest to it.
fn nearest_work(letters: [Char], at: Int) -> Int {
  work = List.filled_by<Int>(letters.size, day => day).filter(day => letters[day] == 'W')
  work.min_by(day => (day - at).abs()) else panic("nobody travels without work")
}

fn model_allows(people: [Person], before: [Day], after: [Day], moved: [Int]) -> Bool {
  if moved.any(at => before[at].is_locked()) { return false }
  for who, person in people {
    was = model_letters(person, who, before)
    now = model_letters(person, who, after)
    for at in person.absent {
      if now[at] == 'W' and moved.has(at) { return false }
      if now[at] != 'T' { continue }
      work = nearest_work(now, at)
      if moved.has(work) or was[at] != 'T' or nearest_work(was, at) != work { return false }
    }
  }

  true
}

fn real_schedule(people: [Person], days: [Day]) -> Schedule {
  actors = people.map<Actor>(person => {
    contract = Contract {
      work_rate: 1000,
      wait_rate: person.wait_rate,
      travel_rate: person.travel_rate,
      travel_days: person.trip,
      release_gap: person.minimum,
      pays_days_off: person.pays_days_off,
      cheapest_gaps: person.cheapest_gaps,
    }

    actor(contract, absent: person.absent.map<Int>(day => day))
  })

  with_days(actors, days.map<Shoot?>(day => {
    if day.is_off() { return none }
    everyone: List<Size> = [0, 1, 2]
    Shoot([], everyone.filter(who => day.has[who]), is_locked: day.is_locked())
  }))
}

test "every cost, every swap and the best one match the model" (
  people: [Person; 3],
  middle: [Day; 14],
) {
  margin = List.filled(2, Day { kind: 5, has: [false; 3] })
  days = margin + middle + margin
  schedule = real_schedule(people, days)
  expect schedule.total() == model_cost(people, days)

  savings = Savings.of(schedule)
  orders = Orders.of(schedule)
  var best: Suggestion? = none
  for first in 0..days.size {
    for second in first + 1..days.size {
      if days[first].is_off() or days[second].is_off() { continue }
      var after = copy days
      after.swap(first, second)
      saving = model_cost(people, days) - model_cost(people, after)
      is_allowed = model_allows(people, days, after, [first, second])
      expect savings.by(Swap { first, second }) == saving
      expect Swap { first, second }.is_allowed(schedule, savings.engagements, orders) == is_allowed
      if is_allowed and saving > (best?.saving else 0) { best = suggestion(first, second, saving) }
    }
  }

  expect best_swap(schedule) == best
}
