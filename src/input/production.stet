// The shape of a production's JSON file, and what each field may hold.
import json
import time
import unicode
import ./rate_digits

type Amount = Decimal(2)
type Rate = Amount where it >= 0, "can't be negative"
type Days = Int where it >= 1, "must be at least 1"
pub type Name = Text where not unicode.trim(it).is_empty(), "can't be blank"

pub data Production {
  title: Text = "Cast working days",
  currency: Text = "$",
  cheapest_gaps: Bool = false,
  cast: List<CastEntry>,
  locations: List<LocationEntry> = [],
  scenes: List<SceneEntry>,
  days: List<DayEntry>,
}

Production is json.Json

pub data CastEntry { name: Name, role: Text = "", contract: Terms, unavailable: List<Dates> = [] }
pub data LocationEntry { name: Name, unavailable: List<Dates> = [] }
pub data SceneEntry { id: Name, cast: List<Text>, location: Name?, after: List<Text> = [] }
pub data DayEntry { date: time.Date, scenes: List<Text>, locked: Bool = false }
pub data Travel { days: Days, rate: Rate }

pub data Terms {
  work_rate: Rate,
  wait_rate: Rate,
  travel: Travel?,
  release_gap: Days?,
  pays_days_off: Bool = false,
}

// One date, or an ISO 8601 interval such as 2027-03-01/2027-03-05.
pub type Dates { pub readonly first: time.Date, pub readonly last: time.Date }

Dates is Shown {
  fn text(self) -> Text { "{@first}/{@last}" }
}

Dates is FromText {
  misfit = "must be a date, or two in order, as in 2027-03-01/2027-03-05"

  fn read(text: Str) -> Dates? {
    (start, end) = text.cut('/')
    first = try time.Date.read(start)
    last = try time.Date.read(end else start)
    if first <= last { Dates { first, last } } else { none }
  }
}

// A mistake in the file, in the words that the user is given.
pub data Invalid { message: Text }

pub fn decode(source: [u8]) -> Production {
  long_rates = rate_digits.find_long_rates(source)

  // A misspelled term would silently change the costs, so unknown fields are refused.
  production = json.decode_strict<Production>(source) catch e {
    // The decoder's is the first mistake. But it goes by a rate's value, so it would refuse -1.255
    // for its digits and -1.200 for its sign. A long rate gets the same words whatever its digits.
    fail long_rates.first_where(rate => rate.path == e.path) else e
  }

  if long_rates.first() is some(rate) { fail rate }
  production
}
