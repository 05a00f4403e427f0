import ./helpers { day }

fn message(problem: Problem) -> Text { "{problem}" }

const may_day = day("2026-05-01")

test message {
  :duplicate_part("cab")            => "the parts tree lists 'cab' twice"
  :unknown_part("cab")              => "'cab' isn't in the parts tree"
  :part_inside_itself("cab")        => "the parts tree puts 'cab' inside itself"
  :readings_disagree(may_day)       => "there are two different meter readings for 2026-05-01"
  :meter_runs_backward(may_day)     => "the meter reading for 2026-05-01 is below an earlier one"
  :blank_term_id(2)                 => "the id of terms[2] is blank"
  :blank_payer("plan")              => "the payer of the term 'plan' is blank"
  :duplicate_term("plan")           => "there are two terms with the id 'plan'"
  :covered_and_excluded("cab")      => "a term both covers and excludes 'cab'"
  :claimed_twice("cab")             => "'cab' is claimed twice"
  :duplicate_replacement("R1")      => "there are two replacements with the id 'R1'"
  :unknown_replacement("R1")        => "there's no replacement with the id 'R1'"
  :not_fitted_that_day("R1")        => "the replacement 'R1' isn't dated the day of the breakdown"
  :cause_not_reported("cab")        => "'cab' is named as a cause, but isn't among the failures"
  :circular_cause("cab")            => "the failure of 'cab' is traced back to itself"
  :price_not_claimed("cab", :parts) => "'cab' has a price for parts, which isn't claimed"
  :price_missing("cab", :labor)     => "'cab' needs a price for labor, since others have one"
}
