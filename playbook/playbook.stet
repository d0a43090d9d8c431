// Judges a proposed contract against a client's playbook of acceptable terms.

pub module

import json
import ./assessment
import ./caps
import ./deals
import ./files
import ./limits
import ./periods
import ./positions
import ./review as reviews
import ./stances

pub type RoundTo = caps.RoundTo

pub type Amount = caps.Amount
pub type Money = caps.Money
pub type Cap = caps.Cap
pub type Worth = caps.Worth
pub type Price = caps.Price

pub type Period = periods.Period
pub type Span = periods.Span

pub type Term = deals.Term
pub type Kind = deals.Kind
pub type Document = deals.Document
pub type Deal = deals.Deal
pub type Effective = deals.Effective
pub type Source = deals.Source
pub type Change = deals.Change
pub type DealError = files.DealError

pub type Basis = limits.Basis
pub type CapRange = limits.CapRange
pub type PeriodRange = limits.PeriodRange
pub type Limits = limits.Limits

pub type Fallback = positions.Fallback
pub type Rule = positions.Rule
pub type Combination = positions.Combination
pub type Draft = positions.Draft
pub type Concession = positions.Concession
pub type Playbook = positions.Playbook
pub type PlaybookError = positions.PlaybookError

pub type Leeway = stances.Leeway
pub type Stance = stances.Stance
pub type StanceError = stances.StanceError

pub type Standing = assessment.Standing
pub type Finding = assessment.Finding
pub type Referral = assessment.Referral
pub type Assessment = assessment.Assessment

pub type Verdict = reviews.Verdict
pub type Counterproposal = reviews.Counterproposal
pub type Review = reviews.Review

// Says whether to sign the deal, negotiate or refer it to counsel, and what to propose instead.
// What's proposed fits the other side's stance. With `round_to`, its caps are multiples of that,
// where the playbook and the stance allow it.
pub fn review(
  playbook: Playbook,
  deal: Deal,
  stance: Stance = Stance.free(),
  round_to: RoundTo? = none,
) -> Review {
  // So all that's proved of a review holds for the library's users.
  claim if round_to is some(multiple) {
    identical(result, reviews.rounded_review(playbook, deal, stance, multiple))
  } else {
    identical(result, reviews.review(playbook, deal, stance))
  }

  step = round_to else return reviews.review(playbook, deal, stance)
  reviews.rounded_review(playbook, deal, stance, step)
}

// These read and write the JSON that README.md describes.
pub fn read_playbook(source: [u8]) -> Playbook fails json.Error | PlaybookError {
  files.read_playbook(source)
}

pub fn read_deal(source: [u8]) -> Deal fails json.Error | DealError { files.read_deal(source) }

pub fn read_stance(source: [u8], playbook: Playbook, deal: Deal) -> Stance
    fails json.Error | StanceError {
  files.read_stance(source, playbook, deal)
}

pub fn write_deal(deal: Deal) -> Text fails TooDeep { files.write_deal(deal) }
