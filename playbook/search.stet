// Finds the cheapest choice of one option for each topic that meets a set of demands.
//
// Topics and options are numbers here. Option 0 leaves a term alone, and each later one is a step
// further from it. The cheapest choice changes the fewest topics, and then takes the fewest steps.
// Of two that are as cheap, it's the one with the lower option on the first topic where they
// differ.
//
// The problem is NP-hard, so this is a branch and bound. It stays quick on real playbooks because
// it solves demands that share no topic apart, remembers each group that it has solved, and turns
// first to the topics that have led to dead ends.

// The topic has to take one of these options, which are in rising order.
pub data Need { topic: Size, options: List<Size> }

// A way is met if all of its needs are, and a demand if any of its ways is. A way names a topic at
// most once.
pub type Way = List<Need>
pub type Demand = List<Way>

// A choice takes as few last resorts as it can, however many changes that needs. Of two choices
// that are otherwise as cheap, it's the one with fewer options that lose ties.
pub type Drawback = last_resort | loses_ties

// These are by topic and option. Option 0 has none.
pub type Drawbacks = Map<(Size, Size), Drawback>

// Returns an option for each topic, or none if no choice meets every demand.
pub fn cheapest(
  option_counts: [Size],
  demands: [Demand],
  cache_limit: Int = max_known_demands,
  drawbacks: Drawbacks = Map(),
) -> List<Size>? {
  possible = demands.map(ways => ways.filter(way => way.all(need => not need.options.is_empty())))
  if possible.any(ways => ways.is_empty()) { return none }

  open = possible.filter(ways => not ways.any(way => way.is_empty()))
  var search = Search.new(option_counts, drawbacks, cache_limit)
  plan = try search.solve(open, Cost.max_value())

  var chosen = List<Size>.filled(option_counts.size, 0)
  for (topic, option) in plan.choices { chosen[topic] = option }
  search.break_ties(open, edit chosen)
  chosen
}

type Cost = i128

// These let one number rank choices by their last resorts, then their changes, then their steps and
// then their lost ties. Losing a tie costs 1, and each weight is more than a choice can have of all
// the lighter ones.
type Weights { step: Cost, change: Cost, last_resort: Cost }

fn Weights.new(option_counts: [Size], drawbacks: Drawbacks) -> Weights {
  step = 1 + Cost(drawbacks.count((_, drawback) => drawback is :loses_ties))
  change = step * option_counts.sum()  // A topic has fewer steps than options.
  Weights { step, change, last_resort: change * (option_counts.size + 1) }
}

// A topic that a plan doesn't name keeps option 0.
type Plan { cost: Cost = 0, choices: List<(Size, Size)> = [] }

type Known = best(Plan) | at_least(Cost)

type Search {
  option_counts: List<Size>,
  drawbacks: Drawbacks,
  weights: Weights,
  cache_limit: Int,
  known: Map<List<Demand>, Known>,
  known_demands: Int,
  dead_ends: Map<Size, Int>,  // how often none of a topic's options led to a plan
}

fn Search.new(option_counts: [Size], drawbacks: Drawbacks, cache_limit: Int) -> Search {
  Search {
    option_counts,
    drawbacks,
    weights: Weights.new(option_counts, drawbacks),
    cache_limit,
    known: Map(),
    known_demands: 0,
    dead_ends: Map(),
  }
}

// Starting the cache again at this size keeps it to a few hundred megabytes. It changes no answer.
const max_known_demands = 200_000

fn Search.remember(edit self, group: List<Demand>, take known: Known) {
  if @known_demands > @cache_limit {
    @known = Map()
    @known_demands = 0
  }

  @known_demands += group.size
  @known[group] = known
}

fn Search.price(self, topic: Size, option: Size) -> Cost {
  if option == 0 { return 0 }

  price = @weights.change + option * @weights.step
  match @drawbacks.get((topic, option)) {
    some(:last_resort) => price + @weights.last_resort
    some(:loses_ties) => price + 1
    none => price
  }
}

// Returns the cheapest plan, if it costs less than the budget.
fn Search.solve(edit self, take demands: List<Demand>, budget: Cost) -> Plan? {
  // If a small group has no plan, the large ones needn't be solved at all.
  groups = independent_groups(demands).sorted_by(group => group.size)
  var reserved: Cost = 0
  floors = groups.map(group => @floor(group))
  for floor in floors { reserved += floor.total }
  if reserved >= budget { return none }

  var plan = Plan {}
  for at, group in groups {
    reserved -= floors[at].total
    part = try @solve_group(group, floors[at], budget - plan.cost - reserved)
    plan.cost += part.cost
    plan.choices.extend(part.choices)
  }

  plan
}

fn Search.solve_group(edit self, group: List<Demand>, floor: Floor, budget: Cost) -> Plan? {
  match @known.get(group) {
    some(:best(plan)) => return if plan.cost < budget { plan } else { none }
    some(:at_least(cost)) if cost >= budget => return none
    else => {}
  }

  topic = @next_topic(group) else return Plan {}
  var best: Plan? = none, limit = budget
  unpaid = floor.unpaid[topic]
  for option in List<Size>.filled_by(unpaid.size, at => at).sorted_by(at => unpaid[at]) {
    if floor.total + unpaid[option] >= limit { break }

    price = @price(topic, option)
    affordable = floor.affordable(group, limit - floor.total - unpaid[option], topic)
    rest = after_choosing(affordable, topic, option) else continue
    var plan = @solve(rest, limit - price) else continue
    plan.cost += price
    plan.choices.push((topic, option))
    limit = plan.cost
    best = plan
  }

  if best is none { @dead_ends.increment(topic) }
  @remember(group, if best is some(plan) { :best(plan) } else { :at_least(budget) })
  best
}

// Given a cheapest choice, settles each topic in order on the lowest option that costs no more.
// Doing this afterward lets the search itself skip every plan that only ties with its best.
fn Search.break_ties(edit self, take demands: List<Demand>, edit chosen: List<Size>) {
  @dead_ends = Map()  // Settling topics in order leads to different ones.
  var groups = independent_groups(demands)
  while groups.pop() is some(group) {
    // No option is lower than 0, so the first topic that could do better is the first that changes.
    topics = topics_in(group)
    at = topics.find_where(topic => chosen[topic] > 0) else continue
    left = after_settling(group, topics[..at], chosen)
    @lower_first_topic(left, topics[at..], edit chosen)
    groups += independent_groups(after_settling(left, [topics[at]], chosen))
  }
}

// Gives the first of the demands' topics its lowest option with which they cost no more in all, and
// chooses again for the others if that changes it.
fn Search.lower_first_topic(
  edit self,
  demands: List<Demand>,
  topics: [Size],
  edit chosen: List<Size>,
) {
  // A plan has to come in under its budget, so it takes one more than the cost to let in a tie.
  budget = topics.sum(topic => @price(topic, chosen[topic])) + 1
  first = topics[0]
  for option in 0..chosen[first] {
    rest = after_choosing(copy demands, first, option) else continue
    plan = @solve(rest, budget - @price(first, option)) else continue
    for topic in topics { chosen[topic] = 0 }
    for (topic, its_option) in plan.choices { chosen[topic] = its_option }
    chosen[first] = option
    return
  }
}

// Returns what's left to meet once these topics take their chosen options.
fn after_settling(take demands: List<Demand>, topics: [Size], chosen: [Size]) -> List<Demand> {
  for topic in topics {
    demands =
      after_choosing(demands, topic, chosen[topic]) else panic("the choice meets every demand")
  }

  demands
}

// These are in rising order.
fn topics_in(demands: [Demand]) -> List<Size> {
  named = demands.flat_map(demand => demand.flat_map(way => way.map(need => need.topic)))
  Set.of(named).keys().sorted()
}

// No plan costs less than `total`, plus what's still `unpaid` of each option that it takes.
type Floor { total: Cost, unpaid: Map<Size, List<Cost>> }

fn Search.floor(self, demands: [Demand]) -> Floor {
  var floor = Floor { total: 0, unpaid: Map() }
  for demand in demands {
    for way in demand {
      for need in way {
        _ = floor.unpaid.get_or_insert_by(
          need.topic,
          () => List.filled_by(@option_counts[need.topic], option => @price(need.topic, option)),
        )
      }
    }
  }

  // The floor comes out highest if it first pays for the topics that a demand can't do without.
  for demand in demands {
    for need in demand[0] {
      needs = demand.filter_map(way => way.first_where(other => other.topic == need.topic))
      if needs.size == demand.size { _ = floor.pay_for_one_of(needs) }
    }
  }

  for demand in demands {
    loop {
      dearest =
        demand.map(way => way.max_by(need => floor.owed(need)) else panic("a way has needs"))
      if not floor.pay_for_one_of(dearest) { break }
    }
  }

  floor
}

// Drops the options of other topics that would by themselves use up the slack above the floor, and
// the ways that depend on them.
fn Floor.affordable(self, demands: [Demand], slack: Cost, topic: Size) -> List<Demand> {
  var left = copy demands
  for edit demand in left {
    for edit way in demand {
      for edit need in way {
        if need.topic == topic { continue }
        unpaid = @unpaid[need.topic]
        need.options.retain(option => unpaid[option] < slack)
      }
    }

    demand.retain(way => way.all(need => not need.options.is_empty()))
  }

  left
}

fn Floor.owed(self, need: Need) -> Cost {
  unpaid = @unpaid[need.topic]
  var least = Cost.max_value()
  for option in need.options { least = min(least, unpaid[option]) }
  least
}

// Every plan has to meet one of these needs, so the least that any is owed can go into the total.
// It comes off all their options, so that it's never counted twice. Returns false if it's 0.
fn Floor.pay_for_one_of(edit self, needs: [Need]) -> Bool {
  payment = needs.map(need => @owed(need)).min() else panic("a demand has ways")
  if payment == 0 { return false }

  @total += payment
  for at, need in needs {
    for option in need.options {
      is_paid = needs[..at].any(other => other.topic == need.topic and other.options.has(option))
      if not is_paid { @unpaid[need.topic][option] -= payment }
    }
  }

  true
}

fn Need.is_met_already(self) -> Bool { @options[0] == 0 }

fn is_met_already(demand: Demand) -> Bool {
  demand.any(way => way.all(need => need.is_met_already()))
}

fn topics_to_change(demand: Demand) -> List<Size> {
  demand.flat_map(way => way.filter(need => not need.is_met_already()).map(need => need.topic))
}

// Returns a topic that could help an unmet demand, or none if every demand is met.
//
// The one with the most dead ends comes first, or a conflict among a few topics would be found
// again under every choice of the others. After that it's the one that's named most, since settling
// it is likeliest to split the group.
fn Search.next_topic(self, demands: [Demand]) -> Size? {
  var mentions = Map<Size, Int>(), helpful = List<Size>()
  for demand in demands {
    for way in demand {
      for need in way { mentions.increment(need.topic) }
    }

    if not is_met_already(demand) { helpful.extend(topics_to_change(demand)) }
  }

  helpful.max_by(topic => (@dead_ends.get(topic) else 0, mentions[topic]))
}

// Returns what's left to meet once a topic takes an option, or none if a demand can't be met.
fn after_choosing(take demands: List<Demand>, topic: Size, option: Size) -> List<Demand>? {
  for edit ways in demands {
    ways.retain(way => way.all(need => need.topic != topic or need.options.has(option)))
    if ways.is_empty() { return none }
    for edit way in ways { way.retain(need => need.topic != topic) }
  }

  demands.retain(ways => not ways.any(way => way.is_empty()))
  demands
}

// Splits the demands so that no topic is in two groups, and keeps their order within each.
fn independent_groups(take demands: List<Demand>) -> List<List<Demand>> {
  var leaders = List<Size>.filled_by(demands.size, at => at), first_use = Map<Size, Size>()
  for at, demand in demands {
    for way in demand {
      for need in way {
        earlier = leader_of(edit leaders, first_use.get_or_insert(need.topic, at))
        leaders[earlier] = at
      }
    }
  }

  var groups = Map<Size, List<Demand>>()
  for at, demand in take demands {
    groups.get_or_insert(leader_of(edit leaders, at), []).push(demand)
  }

  groups.values()
}

// This is a union-find's lookup, which shortens the path as it goes.
fn leader_of(edit leaders: List<Size>, start: Size) -> Size {
  var at = start
  while leaders[at] != at {
    leaders[at] = leaders[leaders[at]]
    at = leaders[at]
  }

  at
}
