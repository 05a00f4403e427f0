// What the service desk knows: the machine, its warranty terms, and what failed.
import json { Json }
import time { Date }
import ./limits { Limits }
import ./meter { Reading }
import ./parts { Part }

pub data Case { machine: Machine, terms: List<Term>, breakdown: Breakdown }

pub data Machine {
  in_service: Date,
  parts: List<Part>,
  readings: List<Reading> = [],
  resales: List<Date> = [],  // These are the days on which it changed owners.
  replacements: List<Replacement> = [],
  services: List<Service> = [],
  services_complete: Bool = false,  // Whether every service that was done is in `services`.
}

pub data Service { task: Text, date: Date }
pub data Replacement { id: Text, part: Text, date: Date, source: Source }
pub type Source = genuine | aftermarket

pub data Breakdown {
  date: Date,
  failures: List<Failure>,
  fitted_earlier_that_day: List<Text> = [],  // These are ids of replacements, and not its repairs.
}

// The technician's account of one part. A failure can be reported with no charges claimed for it.
pub data Failure {
  part: Text,
  cause: Cause,
  charges: List<Charge> = [:parts, :labor],
  prices: Prices? = none,
}

pub data Prices { parts: Cents? = none, labor: Cents? = none }

pub type Cause = defect | wear | accident | misuse | damage_from(Text)
pub type Charge = parts | labor

pub data Term {
  id: Text,
  payer: Text,
  kind: Kind,
  parts: Limits? = none,  // Without limits for a charge, the term doesn't pay that charge.
  labor: Limits? = none,
  excludes: List<Text> = [],
  causes: OwnCauses = [:defect],
  resulting_damage: DamageClause = :not_covered,
  transferable: Bool = false,
  maintenance: List<Requirement> = [],
  deductible: Cents = 0,
  percent: Percent = 100,       // This is how much it pays of what's left after the deductible.
  customer_max: Cents? = none,  // The most that the deductible and the copay come to, in a repair.
  cap: Cap? = none,
}

pub type Cents = Int where 0 <= it <= 100_000_000_000
pub type Percent = Int where 1 <= it <= 100

// The most that a term pays in its life, and what it had paid before this breakdown.
pub data Cap { total: Cents, used: Cents }

// A task that has to be done at least this often, for the term to cover this part or assembly.
pub data Requirement { task: Text, part: Text, interval: Limits }

pub type OwnCauses = List<Cause>
  where it.all(cause => cause is not :damage_from(_)), "can't list damage: use resulting_damage"

// What a term pays for, of the damage that's done by a failure that it covers.
pub type DamageClause =
  | not_covered
  | own_parts  // Damage to a part that the term would cover anyway.
  | any_part   // Damage to any part of the machine, apart from those in `excludes`.

pub type Kind = factory(Factory) | extended(Plan) | guarantee(Guarantee)

// Naming an assembly, here or in `excludes`, names all that's in it. The nearest mention wins.
pub data Factory { covers: List<Text>, covers_aftermarket: Bool = false }

pub data Plan {
  covers: List<Text>,
  bought: Date,
  counts_from: CountsFrom,
  covers_aftermarket: Bool = false,
}

// A guarantee covers what one replacement brought in, and its limits count from that day.
pub data Guarantee { replacement: Text }

// Whether a plan's limits are totals since the machine was new, or come on top of its age and usage
// on the day that the plan was bought.
pub type CountsFrom = new | purchase

pub fn Term.limits(self, charge: Charge) -> Limits? {
  match charge {
    :parts => @parts
    :labor => @labor
  }
}

pub fn Failure.price(self, charge: Charge) -> Cents? {
  match charge {
    :parts => @prices?.parts
    :labor => @prices?.labor
  }
}

pub Case is Json
