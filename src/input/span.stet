// Works out which dates the calendar spans, and refuses one that's too long.
import time
import ./production { CastEntry, Invalid, Production }

// About five years. A longer calendar comes from a slip in a year or in the travel days.
const max_dates = 1830

pub spec fn trip_days(member: CastEntry) -> Int { member.contract.travel?.days else 0 }

// Anyone's trips around any shooting day are within the years that a date can have.
spec fn has_dates_for_trips(production: Production) -> Bool {
  every entry in production.days, member in production.cast {
    entry.date.plus_days(-trip_days(member)) is not none
      and entry.date.plus_days(trip_days(member)) is not none
  }
}

// Any two shooting days fit in this many dates, with anyone's trip at each end.
pub spec fn fits_in(production: Production, day_count: Int) -> Bool {
  every early in production.days, late in production.days {
    span = time.days_between(early.date, late.date) + 1
    span <= day_count
      and every member in production.cast { span + 2 * trip_days(member) <= day_count }
  }
}

// Returns the first date and the number of days. There's room at both ends for the longest trip,
// whoever a swap might bring to the first or last shooting day.
pub fn calendar_for(production: Production) -> (time.Date, Size) {
  claim if succeeds {
    every entry in production.days, member in production.cast {
      trip_days(member) <= time.days_between(result.0, entry.date) < result.1 - trip_days(member)
    }
  }

  // The calendar is no longer than it has to be, and one that fits isn't refused for its length.
  claim if succeeds { not fits_in(production, result.1 - 1) }
  claim succeeds
    == (production.days.size > 0 and has_dates_for_trips(production) and fits_in(production, 1830))

  dates = production.days.map(entry => entry.date)
  (some(first_shoot), some(last_shoot)) = (dates.min(), dates.max())
    else fail Invalid { message: "there are no shooting days" }

  margin = production.cast.filter_map(entry => entry.contract.travel?.days).max() else 0
  (some(first), some(last)) = (first_shoot.plus_days(-margin), last_shoot.plus_days(margin))
    else fail Invalid { message: "the travel days run off the calendar" }

  day_count = time.days_between(first, last) + 1
  if day_count > max_dates {
    span = "from {first} to {last}, which is {day_count} days"
    fail Invalid { message: "the calendar would run {span}, and the most is {max_dates}" }
  }

  (first, day_count)
}
