// Works out the nearest terms that a playbook accepts.

import ./assessment { basis_of }
import ./deals { Change, Deal }
import ./limits { Basis, Limits }
import ./menus { Menu, Option, choose }
import ./options { Offer }
import ./positions { Playbook }
import ./search { Drawback }
import ./stances { Leeway, Stance }

// Returns the changes that leave every rule satisfied and no clash, or none if there are none.
// They're the nearest of those that go against the stance on the fewest topics.
pub fn nearest_changes(playbook: Playbook, deal: Deal, stance: Stance) -> List<Change>? {
  // A stance shifts the ranks, so the nearest changes without one are kept unless others fit
  // better.
  nearest = try cheapest_changes(playbook, deal, Stance.free())
  basis = basis_of(playbook, deal)
  against = stance.topics_against(nearest, basis).size
  if against == 0 { return nearest }

  others = cheapest_changes(playbook, deal, stance) else panic("a stance only makes changes dearer")
  if stance.topics_against(others, basis).size < against { others } else { nearest }
}

fn cheapest_changes(playbook: Playbook, deal: Deal, stance: Stance) -> List<Change>? {
  basis = basis_of(playbook, deal)
  menus = limits_by_topic(playbook)
    .map((topic, limit_sets) => menu_for(topic, limit_sets, deal, stance, basis))
  choose(menus, playbook, deal)
}

// Gathers the limits of each rule's positions, and of every protection that's on its topic.
fn limits_by_topic(playbook: Playbook) -> Map<Text, List<Limits>> {
  var by_topic = Map<Text, List<Limits>>()
  for topic, rule in playbook.rules {
    by_topic[topic] = [rule.preferred] + rule.fallbacks.map(fallback => fallback.accepts)
  }

  for _, rule in playbook.rules {
    for fallback in rule.fallbacks {
      for topic, limits in fallback.requires { _ = by_topic[topic].push_unique(limits) }
    }
  }

  by_topic
}

// The best option is to leave the term alone, and the offers follow it, nearest first.
fn menu_for(topic: Str, limit_sets: [Limits], deal: Deal, stance: Stance, basis: Basis) -> Menu {
  written =
    deal.sources(topic).filter(source => not source.is_overridden).map(source => source.term)
  leeway: read Leeway? = stance.by_topic.get(topic)
  var menu = Menu { topic, options: [Option { term: none }] }
  for offer in options.nearest_first(deal.effective(topic), written, limit_sets, basis, leeway) {
    menu.options.push(Option { term: offer.term, drawback: drawback_of(offer) })
  }

  menu
}

fn drawback_of(offer: Offer) -> Drawback? {
  if offer.is_ruled_out { return :last_resort }
  if offer.is_their_figure { return :loses_ties }
  none
}
