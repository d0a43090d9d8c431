// Works out the nearest terms that a playbook accepts, by putting it to the search.

import ./assessment { basis_of }
import ./caps { RoundTo }
import ./deals { Change, Deal, Effective, Term }
import ./limits { Basis, Limits }
import ./options
import ./positions { Playbook, Rule }
import ./promises { fits, is_rounding_of }
import ./search { Demand, Drawbacks, Need, Way }
import ./stances { Stance }

// Returns the changes that leave every rule satisfied and no clash, or none if there are none.
// They're the nearest of those that go against the stance on the fewest topics.
pub fn nearest_changes(playbook: Playbook, deal: Deal, stance: Stance) -> List<Change>? {
  // A stance shifts the ranks, so the nearest changes without one are kept unless others fit
  // better.
  nearest = try cheapest_changes(playbook, deal, Stance.free())
  basis = basis_of(playbook, deal)
  against = stance.topics_against(nearest, basis).size
  if against == 0 { return nearest }

  others = cheapest_changes(playbook, deal, stance) else panic("a stance only makes changes dearer")
  if stance.topics_against(others, basis).size < against { others } else { nearest }
}

fn cheapest_changes(playbook: Playbook, deal: Deal, stance: Stance) -> List<Change>? {
  menus = Menus.new(playbook, deal, stance)
  chosen = try menus.cheapest(playbook)

  var changes = List<Change>()
  for topic, menu in menus.by_topic {
    option = chosen[menu.number]
    if option > 0 {
      changes.push(Change { topic, term: menu.offers[option - 1] })
    }
  }

  changes
}

// Puts the caps in round figures, given changes that satisfy the playbook and fit the stance. The
// result does both too, so a cap passes over a figure that wouldn't.
pub fn rounded(
  changes: [Change],
  round_to: RoundTo,
  playbook: Playbook,
  deal: Deal,
  stance: Stance,
) -> List<Change> {
  claim result.size == changes.size and every at, change in result {
    is_rounding_of(change, changes[at], round_to, deal.annual_fees)
      and (change == changes[at] or fits(change, stance, playbook, deal))
  }

  basis = basis_of(playbook, deal)
  var menus = Menus { by_topic: Map(), drawbacks: Map(), basis }
  for topic, _ in playbook.rules {
    number = menus.by_topic.size
    menus.by_topic[topic] = Menu { number, present: deal.effective(topic), offers: [] }
  }

  // One cap may protect another, so the search picks them together. It starts from each one's first
  // try, and moves as few as it can.
  for change in changes {
    tries = terms_to_try(change, round_to, stance, basis)
    edit menu = menus.by_topic[change.topic]
    menu.present = :stated(tries[0])
    menu.offers = tries[1..]
  }

  chosen = menus.cheapest(playbook) else panic("the changes would do as they were offered")
  changes.map(change => {
    option = chosen[menus.by_topic[change.topic].number]
    Change { topic: change.topic, term: terms_to_try(change, round_to, stance, basis)[option] }
  })
}

// Lists the round figures that fit the stance, nearest first, and then the term as it was offered.
fn terms_to_try(change: Change, round_to: RoundTo, stance: Stance, basis: Basis) -> List<Term> {
  :cap(cap) = change.term else return [change.term]
  figures = cap.round_figures(round_to, basis.annual_fees).map(money => Term.cap(:amount(money)))
  figures.filter(term => not stance.rules_out(Change { topic: change.topic, term }, basis))
    + [change.term]
}

// For the search, option 0 is the present term, and the offers follow it. The menus are numbered in
// the order of the playbook's rules, which is how that order comes to decide a tie.
type Menu { number: Size, present: Effective, offers: List<Term> }

type Menus { by_topic: Map<Text, Menu>, drawbacks: Drawbacks, basis: Basis }

fn Menus.new(playbook: Playbook, deal: Deal, stance: Stance) -> Menus {
  var limit_sets = Map<Text, List<Limits>>()
  for topic, rule in playbook.rules {
    limit_sets[topic] = [rule.preferred] + rule.fallbacks.map(fallback => fallback.accepts)
  }

  for _, rule in playbook.rules {
    for fallback in rule.fallbacks {
      for topic, limits in fallback.requires { _ = limit_sets[topic].push_unique(limits) }
    }
  }

  basis = basis_of(playbook, deal)
  var by_topic = Map<Text, Menu>(), drawbacks = Drawbacks()
  for topic, limits in limit_sets {
    present = deal.effective(topic)
    written =
      deal.sources(topic).filter(source => not source.is_overridden).map(source => source.term)
    offers = options.nearest_first(present, written, limits, basis, stance.by_topic.get(topic))
    number = by_topic.size
    for at, offer in offers {
      if offer.is_ruled_out { drawbacks[(number, at + 1)] = :last_resort }
      if offer.is_their_figure { drawbacks[(number, at + 1)] = :loses_ties }
    }

    by_topic[topic] = Menu { number, present, offers: offers.map(offer => offer.term) }
  }

  Menus { by_topic, drawbacks, basis }
}

// Returns an option from each menu, so that every rule is satisfied and there's no clash.
fn Menus.cheapest(self, playbook: Playbook) -> List<Size>? {
  var demands = playbook.rules.map((topic, rule) => @ways(topic, rule, rule.fallbacks.size))
  for combination in playbook.never_together {
    // It's enough for one of the topics to do better than its concession.
    demands.push(combination.flat_map(concession => {
      rule = playbook.rules[concession.topic]
      @ways(concession.topic, rule, rule.conceded_from(concession.at, @basis))
    }))
  }

  search.cheapest(@by_topic.map((_, menu) => 1 + menu.offers.size), demands, drawbacks: @drawbacks)
}

// Lists the ways to reach the preferred position, or one of the first `fallback_count` fallbacks.
fn Menus.ways(self, topic: Str, rule: Rule, fallback_count: Size) -> Demand {
  var ways: List<Way> = [[@need(topic, rule.preferred)]]
  for fallback in rule.fallbacks[..fallback_count] {
    protections = fallback.requires.map((protection, limits) => @need(protection, limits))
    ways.push([@need(topic, fallback.accepts)] + protections)
  }

  ways
}

fn Menus.need(self, topic: Str, limits: Limits) -> Need {
  menu = @by_topic[topic]
  var allowed = List<Size>()
  if limits.allow(menu.present, @basis) { allowed.push(0) }
  for at, offer in menu.offers {
    if limits.allow(:stated(offer), @basis) { allowed.push(at + 1) }
  }

  Need { topic: menu.number, options: allowed }
}
