import random

fn need(topic: Size, take options: List<Size>) -> Need { Need { topic, options } }

test "nothing changes if every demand is met" {
  expect cheapest([2, 2], [[[need(0, [0, 1])], [need(1, [1])]]]) == [0, 0]
  expect cheapest([], []) == []
}

test "one long move beats two short ones" {
  expect cheapest([2, 2, 9], [[[need(0, [1]), need(1, [1])], [need(2, [8])]]]) == [0, 0, 8]
}

test "fewer changes win, however many steps they take" {
  far: Way = [need(0, [99]), need(1, [99])]
  near: Way = [need(2, [1]), need(3, [1]), need(4, [1])]
  expect cheapest([100, 100, 2, 2, 2], [[near, far]]) == [99, 99, 0, 0, 0]
}

test "demands that contradict each other have no answer" {
  expect cheapest([3], [[[need(0, [1])]], [[need(0, [2])]]]) is none
  expect cheapest([3], [[[need(0, [])]]]) is none and cheapest([3], [[]]) is none
}

fn meets(chosen: [Size], demands: [Demand]) -> Bool {
  demands.all(ways => ways.any(way => way.all(one => one.options.has(chosen[one.topic]))))
}

// Counts the last resorts, the changes, the steps and the lost ties, which matter in that order.
fn cost_of(chosen: [Size], drawbacks: Drawbacks) -> (Int, Int, Int, Int) {
  var taken = List<Drawback>()
  for topic, option in chosen {
    if drawbacks.get((topic, option)) is some(drawback) { taken.push(drawback) }
  }

  (
    taken.count(one => one is :last_resort),
    chosen.count(option => option > 0),
    chosen.sum(),
    taken.count(one => one is :loses_ties),
  )
}

// Lists compare item by item, so a tie goes to the lower option on the first topic that differs.
fn first_cheapest(choices: [List<Size>], drawbacks: Drawbacks = Map()) -> List<Size>? {
  choices.sorted().min_by(chosen => cost_of(chosen, drawbacks))
}

fn random_way(edit rng: random.Rng, topic_count: Size) -> Way {
  var topics = List<Size>.filled_by(topic_count, at => at), way = List<Need>()
  rng.shuffle(edit topics)
  for topic in topics[..1 + rng.below(2)] {
    var options = List<Size>()
    for option in 0..3 {
      if rng.below(4) <= option { options.push(option) }
    }

    way.push(need(topic, options))
  }

  way
}

fn random_demands(edit rng: random.Rng, topic_count: Size) -> List<Demand> {
  var demands = List<Demand>()
  for _ in 0..1 + rng.below(10) {
    var ways = List<Way>()
    for _ in 0..2 + rng.below(2) { ways.push(random_way(edit rng, topic_count)) }
    demands.push(ways)
  }

  demands
}

fn random_drawbacks(edit rng: random.Rng, topic_count: Size) -> Drawbacks {
  var drawbacks = Drawbacks()
  for topic in 0..topic_count {
    for option in 1..3 {
      if Drawback.all.get(rng.below(3)) is some(drawback) { drawbacks[(topic, option)] = drawback }
    }
  }

  drawbacks
}

test "the answer is the first of the cheapest of all choices, with drawbacks or without" {
  topic_count = 6
  for seed in 0..600 {
    var rng = random.new(u64(seed)), choices = List<List<Size>>()
    demands = random_demands(edit rng, topic_count)
    for code in 0..3.pow(topic_count) {
      chosen = List<Size>.filled_by(topic_count, topic => code / 3.pow(topic) % 3)
      if meets(chosen, demands) { choices.push(chosen) }
    }

    for drawbacks in [Drawbacks(), random_drawbacks(edit rng, topic_count)] {
      expect cheapest(List<Size>.filled(topic_count, 3), demands, drawbacks: drawbacks)
        == first_cheapest(choices, drawbacks)
    }
  }
}

test "a long chain of either-or demands is solved without trying every choice" {
  count = 101
  demands = List<Demand>.filled_by(count - 1, at => [[need(at, [1])], [need(at + 1, [1])]])
  expect cheapest(List<Size>.filled(count, 2), demands) == List<Size>.filled_by(count, at => at % 2)
}

// Tries each option of each topic in turn, and backs out only when a demand has failed.
fn best_choice(
  edit chosen: List<Size>,
  option_count: Size,
  ending_at: [List<Demand>],
) -> List<Size>? {
  if chosen.size == ending_at.size { return copy chosen }

  var choices = List<List<Size>>()
  for option in 0..option_count {
    chosen.push(option)
    if meets(chosen, ending_at[chosen.size - 1])
        and best_choice(edit chosen, option_count, ending_at) is some(best) {
      choices.push(best)
    }

    _ = chosen.pop()
  }

  first_cheapest(choices)
}

// Each demand is on a few neighboring topics, so that groups split off and come up again.
test "the answer is the cheapest when groups recur, however little the cache keeps" {
  topic_count = 11
  for seed in 0..200 {
    var rng = random.new(u64(seed)), ending_at = List<List<Demand>>.filled(topic_count, [])
    for _ in 0..20 {
      start = rng.below(topic_count - 2)
      var ways = List<Way>()
      for _ in 0..2 + rng.below(2) {
        ways.push(random_way(edit rng, 3).map(one => need(start + one.topic, one.options)))
      }

      ending_at[start + 2].push(ways)
    }

    var chosen = List<Size>()
    best = best_choice(edit chosen, 3, ending_at)
    demands = ending_at.flat_map(some_demands => some_demands)
    for cache_limit in [0, 10, max_known_demands] {
      expect cheapest(List<Size>.filled(topic_count, 3), demands, cache_limit) == best
    }
  }
}

test "a plan is found exactly when it's under the budget, whatever budgets came before" {
  // Each triangle needs two changes, though its floor only counts one.
  var demands = List<Demand>()
  for (a, b) in [(0, 1), (1, 2), (0, 2), (3, 4), (4, 5), (3, 5)] {
    demands.push([[need(a, [1])], [need(b, [1])]])
  }

  fresh = Search.new(List<Size>.filled(6, 2), Map(), cache_limit: 100)
  cost = 4 * fresh.price(0, 1)
  for first_budget in 0..Int(cost) + 10 {
    for budget in 0..Int(cost) + 10 {
      var search = copy fresh
      _ = search.solve(demands, first_budget)
      expect search.solve(demands, budget)?.cost == if budget > cost { cost } else { none }
    }
  }
}

test "the cache starts again at its limit" {
  var search = Search.new([2], Map(), cache_limit: 10)
  for topic in 0..100 { search.remember([[[need(topic, [1])]]], :at_least(1)) }
  expect 1 <= search.known.size <= 11
}

test "any number of changes beats a last resort, and a step beats any number of ties" {
  short: Way = [need(0, [1])]
  long: Way = [need(1, [2]), need(2, [2])]
  last_resort = Drawbacks.of_pairs([((0, 1), :last_resort)])
  expect cheapest([2, 3, 3], [[short, long]], drawbacks: last_resort) == [0, 2, 2]
  expect cheapest([2, 3, 3], [[short]], drawbacks: last_resort) == [1, 0, 0]

  near: Way = [need(0, [1]), need(1, [1])]
  losing = Drawbacks.of_pairs([((0, 1), :loses_ties), ((1, 1), :loses_ties)])
  expect cheapest([2, 2, 2, 3], [[near, [need(2, [1]), need(3, [2])]]], drawbacks: losing)
    == [1, 1, 0, 0]
  expect cheapest([2, 2, 2, 3], [[near, [need(2, [1]), need(3, [1])]]], drawbacks: losing)
    == [0, 0, 1, 1]
}
