// Decides which warranty covers each failed part of a machine. This is all that a caller imports.
pub module

import ./src/case
import ./src/coverage
import ./src/decision
import ./src/limits
import ./src/meter
import ./src/parts
import ./src/problem
import ./src/ruling

// Decides who pays for each claimed item. It fails if the case contradicts itself, a term's id or
// payer is blank, or only some items have a price. Its claims are in src/coverage.stet.
pub fn decide(given: Case) -> Decision fails Problem uses nothing { coverage.decide(given) }

// ---- The case ----

pub type Case = case.Case

pub type Machine = case.Machine
pub type Part = parts.Part
pub type Reading = meter.Reading
pub type Usage = meter.Usage
pub type Replacement = case.Replacement
pub type Source = case.Source
pub type Service = case.Service

pub type Term = case.Term
pub type Kind = case.Kind
pub type Factory = case.Factory
pub type Plan = case.Plan
pub type CountsFrom = case.CountsFrom
pub type Guarantee = case.Guarantee
pub type Limits = limits.Limits
pub type Positive = limits.Positive
pub type OwnCauses = case.OwnCauses
pub type DamageClause = case.DamageClause
pub type Requirement = case.Requirement
pub type Cap = case.Cap
pub type Cents = case.Cents
pub type Percent = case.Percent

pub type Breakdown = case.Breakdown
pub type Failure = case.Failure
pub type Prices = case.Prices
pub type Cause = case.Cause
pub type Charge = case.Charge

// ---- The answer ----

pub type Decision = decision.Decision
pub type Outcome = decision.Outcome
pub type Verdict = decision.Verdict
pub type Cover = decision.Cover
pub type Finding = decision.Finding

pub type Amounts = decision.Amounts
pub type Bill = decision.Bill
pub type TermBill = decision.TermBill
pub type PayerBill = decision.PayerBill
pub type Sum = decision.Sum

pub type Ruling = ruling.Ruling
pub type Exclusion = ruling.Exclusion
pub type AgeLimit = ruling.AgeLimit
pub type UsageLimit = ruling.UsageLimit
pub type CapReached = ruling.CapReached
pub type Lapse = ruling.Lapse

pub type Record = ruling.Record
pub type MissingReading = ruling.MissingReading
pub type MissingService = ruling.MissingService
pub type MissingOneOf = ruling.MissingOneOf

pub type Problem = problem.Problem
