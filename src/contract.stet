// What a contract says: what each kind of day pays, and when a gap is spent at home.

pub type Cents = Int where it >= 0

// What an actor is doing on one day.
pub type Status =
  | off  // not yet started, or finished
  | work
  | travel
  | wait      // held between two working days, and paid for it
  | rest      // held over one of the company's days off, without pay
  | released  // at home between two working days

pub data Contract {
  work_rate: Cents,
  wait_rate: Cents,
  travel_rate: Cents = 0,
  travel_days: Size = 0,     // each way
  release_gap: Int? = none,  // the shortest gap that allows release, or none if no gap does
  pays_days_off: Bool = false,
  cheapest_gaps: Bool = false,  // whether the office holds the actor where a release costs more
}

pub fn Contract.rate(self, status: Status) -> Cents {
  match status {
    :work => @work_rate
    :travel => @travel_rate
    :wait => @wait_rate
    :off | :rest | :released => 0
  }
}

// The calendar days strictly between two working days, and how many of those are shooting days.
pub data Gap { days: Int, shoots: Int }

// The bars, a swap's price and the rule for its trips all go by this one choice.
pub fn Contract.sends_home(self, gap: Gap) -> Bool {
  @releases(gap) and not (@cheapest_gaps and @holding_cost(gap) < @round_trip_cost())
}

pub fn Contract.gap_cost(self, gap: Gap) -> Int {
  if @sends_home(gap) { @round_trip_cost() } else { @holding_cost(gap) }
}

// A gap that the trip home and back would use up isn't a release, whatever the minimum is.
fn Contract.releases(self, gap: Gap) -> Bool {
  @release_gap is some(minimum) and gap.days >= minimum and gap.days > 2 * @travel_days
}

// Neither cost can overflow, since a schedule is refused unless its rates can be paid on every day.
fn Contract.round_trip_cost(self) -> Int { 2 * @travel_days * @travel_rate }

fn Contract.holding_cost(self, gap: Gap) -> Int {
  @wait_rate * if @pays_days_off { gap.days } else { gap.shoots }
}
