// Finds rates that are written with too many digits. A Rate goes by its value, so the decoder would
// take 1.200, which may mean twelve hundred, for 1.20. Only a second parse shows how it's written.
import json

// Any other fault in the file is left to the decoder.
pub fn find_long_rates(source: [u8]) -> List<json.Error> {
  given = json.parse(source) catch _ { return [] }

  var errors = List<json.Error>()
  for member in given.at("cast").as_list() else json.no_items {
    terms = member.at("contract")
    for rate in [terms.at("work_rate"), terms.at("wait_rate"), terms.at("travel").at("rate")] {
      if rate.value() is :number(written) | :text(written) and has_third_place(written) {
        errors.push(rate.error("must have at most 2 digits after the point"))
      }
    }
  }

  errors
}

// It's a number with no exponent, and more than two digits after its point.
fn has_third_place(written: Str) -> Bool {
  (_, some(places)) = written.cut('.') else return false
  places.size > 2 and places.bytes.all(b => b.is_digit()) and json.Number.of(written) is not none
}
