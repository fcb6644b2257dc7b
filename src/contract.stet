// What a contract says: what each kind of day pays, and when a gap is spent at home.

pub type Cents = Int where it >= 0

// What an actor is doing on one day.
pub type Status =
  | off  // not yet started, or finished
  | work
  | travel
  | wait      // held between two working days, and paid for it
  | rest      // held over one of the company's days off, without pay
  | released  // at home between two working days

pub data Contract {
  work_rate: Cents,
  wait_rate: Cents,
  travel_rate: Cents = 0,
  travel_days: Size = 0,     // each way
  release_gap: Int? = none,  // the shortest gap that allows release, or none if no gap does
  pays_days_off: Bool = false,
  cheapest_gaps: Bool = false,  // whether the office holds the actor where a release costs more
}

pub fn Contract.rate(self, status: Status) -> Cents {
  match status {
    :work => @work_rate
    :travel => @travel_rate
    :wait => @wait_rate
    :off | :rest | :released => 0
  }
}

// `gap` counts the calendar days strictly between two working days. One that the trip home and back
// would use up isn't a release, whatever the minimum is.
pub fn Contract.releases(self, gap: Int) -> Bool {
  @release_gap is some(minimum) and gap >= minimum and gap > 2 * @travel_days
}

// `shoots` counts the gap's shooting days. The costs are i128s, so that no rate can overflow them.
pub fn Contract.sends_home(self, gap: Int, shoots: Int) -> Bool {
  going = 2 * i128(@travel_days) * @travel_rate
  holding = i128(@wait_rate) * if @pays_days_off { gap } else { shoots }
  @releases(gap) and (not @cheapest_gaps or going <= holding)
}
