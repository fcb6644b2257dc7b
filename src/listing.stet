// Writes a plan as plain text.
import printf
import ./plan { Plan }
import ./wording

pub fn text(plan: Plan) -> Text {
  given = plan.given
  currency = printf.replace_control_chars(given.currency)
  var lines = "Now: {wording.money(currency, given.total())}\n"
  if plan.steps.is_empty() { return "{lines}No swap saves money\n" }

  for at, step in plan.steps {
    dates = "{given.date(step.swap.first)} and {given.date(step.swap.second)}"
    lines.add("{at + 1}. Swap {dates} to save {wording.money(currency, step.saving)}\n")
  }

  after = wording.money(currency, plan.revised.total())
  "{lines}After: {after}, saving {wording.money(currency, plan.saving())}\n"
}
