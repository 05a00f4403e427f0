// The ways that a case can contradict itself, or leave a term unnamed or an item unpriced. Such a
// case is refused, since any answer to it would be a guess.
import time { Date }
import ./case { Charge }

pub type Problem =
  | duplicate_part(Text)
  | unknown_part(Text)
  | part_inside_itself(Text)
  | readings_disagree(Date)
  | meter_runs_backward(Date)
  | blank_term_id(Int)  // This holds the term's position in the case, counted from 0.
  | blank_payer(Text)   // This holds the term's id.
  | duplicate_term(Text)
  | covered_and_excluded(Text)
  | claimed_twice(Text)
  | duplicate_replacement(Text)
  | unknown_replacement(Text)
  | not_fitted_that_day(Text)
  | cause_not_reported(Text)
  | circular_cause(Text)
  | price_not_claimed(part: Text, charge: Charge)
  | price_missing(part: Text, charge: Charge)

pub Problem is Shown {
  fn text(self) -> Text {
    match self {
      :duplicate_part(part) => "the parts tree lists '{part}' twice"
      :unknown_part(part) => "'{part}' isn't in the parts tree"
      :part_inside_itself(part) => "the parts tree puts '{part}' inside itself"
      :readings_disagree(date) => "there are two different meter readings for {date}"
      :meter_runs_backward(date) => "the meter reading for {date} is below an earlier one"
      :blank_term_id(at) => "the id of terms[{at}] is blank"
      :blank_payer(id) => "the payer of the term '{id}' is blank"
      :duplicate_term(id) => "there are two terms with the id '{id}'"
      :covered_and_excluded(part) => "a term both covers and excludes '{part}'"
      :claimed_twice(part) => "'{part}' is claimed twice"
      :duplicate_replacement(id) => "there are two replacements with the id '{id}'"
      :unknown_replacement(id) => "there's no replacement with the id '{id}'"
      :not_fitted_that_day(id) => "the replacement '{id}' isn't dated the day of the breakdown"
      :cause_not_reported(part) => "'{part}' is named as a cause, but isn't among the failures"
      :circular_cause(part) => "the failure of '{part}' is traced back to itself"
      :price_not_claimed(part, charge) => "'{part}' has a price for {charge}, which isn't claimed"
      :price_missing(part, charge) => "'{part}' needs a price for {charge}, since others have one"
    }
  }
}
