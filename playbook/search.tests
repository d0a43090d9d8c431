import random

fn need(topic: Size, take options: List<Size>) -> Need { Need { topic, options } }

test "nothing changes if every demand is met" {
  expect cheapest([2, 2], [[[need(0, [0, 1])], [need(1, [1])]]]) == [0, 0]
  expect cheapest([], []) == []
}

test "one long move beats two short ones" {
  expect cheapest([2, 2, 9], [[[need(0, [1]), need(1, [1])], [need(2, [8])]]]) == [0, 0, 8]
}

test "demands that contradict each other have no answer" {
  expect cheapest([3], [[[need(0, [1])]], [[need(0, [2])]]]) is none
  expect cheapest([3], [[[need(0, [])]]]) is none and cheapest([3], [[]]) is none
}

fn meets(chosen: [Size], demands: [Demand]) -> Bool {
  demands.all(ways => ways.any(way => way.all(one => one.options.has(chosen[one.topic]))))
}

fn cost_of(chosen: [Size]) -> (Int, Int) { (chosen.count(option => option > 0), chosen.sum()) }

fn random_way(edit rng: random.Rng, topic_count: Size) -> Way {
  var topics = List<Size>.filled_by(topic_count, at => at), way = List<Need>()
  rng.shuffle(edit topics)
  for topic in topics[..1 + rng.below(2)] {
    var options = List<Size>()
    for option in 0..3 {
      if rng.below(4) <= option { options.push(option) }
    }

    way.push(need(topic, options))
  }

  way
}

test "the answer is as cheap as the best of all choices" {
  topic_count = 6
  for seed in 0..300 {
    var rng = random.new(u64(seed)), demands = List<Demand>()
    for _ in 0..1 + rng.below(10) {
      var ways = List<Way>()
      for _ in 0..2 + rng.below(2) { ways.push(random_way(edit rng, topic_count)) }
      demands.push(ways)
    }

    var costs = List<(Int, Int)>()
    for code in 0..3.pow(topic_count) {
      chosen = List<Size>.filled_by(topic_count, topic => code / 3.pow(topic) % 3)
      if meets(chosen, demands) { costs.push(cost_of(chosen)) }
    }

    found = cheapest(List<Size>.filled(topic_count, 3), demands)
    expect found.map(chosen => cost_of(chosen)) == costs.min()
    if found is some(chosen) { expect meets(chosen, demands) }
  }
}

test "a long chain of either-or demands is solved without trying every choice" {
  count = 101
  demands = List<Demand>.filled_by(count - 1, at => [[need(at, [1])], [need(at + 1, [1])]])
  expect cheapest(List<Size>.filled(count, 2), demands) == List<Size>.filled_by(count, at => at % 2)
}
