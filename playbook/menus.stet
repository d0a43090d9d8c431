// Chooses from a menu for each topic so that a playbook is satisfied, by putting it to the search.

import ./assessment { basis_of }
import ./deals { Change, Deal, Effective, Term }
import ./limits { Basis, Limits }
import ./positions { Playbook, Rule }
import ./search { Demand, Drawback, Drawbacks, Need, Way }

// An option with no term leaves the topic as it stands in the deal.
pub data Option { term: Term?, drawback: Drawback? = none }

// The options are best first. The first costs nothing, and has no drawback.
pub data Menu { topic: Text, options: List<Option> }

// Takes the cheapest options that satisfy every rule and leave no clash, and returns their changes
// in the order of the menus, or none if no options do. A topic with no menu stands as it is.
pub fn choose(menus: [Menu], playbook: Playbook, deal: Deal) -> List<Change>? {
  // Rounding relies on this, to get back one of its own tries for each change.
  claim if result is some(changes) and every menu in menus { always_changes(menu) } {
    changes.size == menus.size and every at, change in changes { is_on_menu(change, menus[at]) }
  }

  problem = Problem.new(menus, playbook, deal)
  chosen = try problem.solve(playbook)

  var changes = List<Change>()
  for menu in menus {
    option = menu.options[chosen[problem.topics[menu.topic].number]]
    if option.term is some(term) { changes.push(Change { topic: menu.topic, term }) }
  }

  changes
}

pub spec fn always_changes(menu: Menu) -> Bool {
  every option in menu.options { option.term is not none }
}

pub spec fn is_on_menu(change: Change, menu: Menu) -> Bool {
  change.topic == menu.topic and any option in menu.options { option.term == change.term }
}

// The search knows a topic by its place among the playbook's rules, which is how their order comes
// to decide a tie. `outcomes` has what would be in force under each of its options.
type Topic { number: Size, outcomes: List<Effective> }

type Problem { topics: Map<Text, Topic>, drawbacks: Drawbacks, basis: Basis }

fn Problem.new(menus: [Menu], playbook: Playbook, deal: Deal) -> Problem {
  var topics = Map<Text, Topic>(), drawbacks = Drawbacks()
  for name, _ in playbook.rules {
    number = topics.size
    topics[name] = Topic { number, outcomes: [deal.effective(name)] }
  }

  for menu in menus {
    edit topic = topics[menu.topic]
    topic.outcomes = menu.options.map(option => if option.term is some(term) {
      Effective.stated(term)
    } else {
      deal.effective(menu.topic)
    })

    for at, option in menu.options {
      if option.drawback is some(drawback) { drawbacks[(topic.number, at)] = drawback }
    }
  }

  Problem { topics, drawbacks, basis: basis_of(playbook, deal) }
}

// Returns the place of each topic's option, by the topic's number.
fn Problem.solve(self, playbook: Playbook) -> List<Size>? {
  var demands = playbook.rules.map((topic, rule) => @ways(topic, rule, rule.fallbacks.size))
  for combination in playbook.never_together {
    // It's enough for one of the topics to do better than its concession.
    demands.push(combination.flat_map(concession => {
      rule = playbook.rules[concession.topic]
      @ways(concession.topic, rule, rule.conceded_from(concession.at, @basis))
    }))
  }

  search.cheapest(@topics.map((_, topic) => topic.outcomes.size), demands, drawbacks: @drawbacks)
}

// Lists the ways to reach the preferred position, or one of the first `fallback_count` fallbacks.
fn Problem.ways(self, topic: Str, rule: Rule, fallback_count: Size) -> Demand {
  var ways: List<Way> = [[@need(topic, rule.preferred)]]
  for fallback in rule.fallbacks[..fallback_count] {
    protections = fallback.requires.map((protection, limits) => @need(protection, limits))
    ways.push([@need(topic, fallback.accepts)] + protections)
  }

  ways
}

fn Problem.need(self, name: Str, limits: Limits) -> Need {
  topic = @topics[name]
  var allowed = List<Size>()
  for at, outcome in topic.outcomes {
    if limits.allow(outcome, @basis) { allowed.push(at) }
  }

  Need { topic: topic.number, options: allowed }
}
