// Puts a counterproposal's caps in round figures.

import ./assessment { basis_of }
import ./caps { RoundTo }
import ./deals { Change, Deal, Term }
import ./limits { Basis }
import ./menus { Menu, Option, choose }
import ./positions { Playbook }
import ./promises { fits, is_rounding_of }
import ./stances { Stance }

// Puts the caps in round figures, given changes that satisfy the playbook and fit the stance. The
// result does both too, so a cap passes over a figure that wouldn't.
pub fn rounded(
  changes: [Change],
  round_to: RoundTo,
  playbook: Playbook,
  deal: Deal,
  stance: Stance,
) -> List<Change> {
  claim result.size == changes.size and every at, change in result {
    is_rounding_of(change, changes[at], round_to, deal.annual_fees)
      and (change == changes[at] or fits(change, stance, playbook, deal))
  }

  basis = basis_of(playbook, deal)
  menus = changes.map(change => Menu {
    topic: change.topic,
    options: terms_to_try(change, round_to, stance, basis).map(term => Option { term }),
  })

  // One cap may protect another, so they're chosen together.
  choose(menus, playbook, deal) else panic("the changes would do as they were offered")
}

// Lists the round figures that fit the stance, nearest first, and then the term as it was offered.
fn terms_to_try(change: Change, round_to: RoundTo, stance: Stance, basis: Basis) -> List<Term> {
  :cap(cap) = change.term else return [change.term]
  figures = cap.round_figures(round_to, basis.annual_fees).map(money => Term.cap(:amount(money)))
  figures.filter(term => not stance.rules_out(Change { topic: change.topic, term }, basis))
    + [change.term]
}
