// A client's playbook: its positions on each topic, and the concessions that it won't combine.

import json { Json }
import ./limits { Basis, Limits }
import ./promises { counts_as, hides, needs_fees }

// A concession, which holds only while each topic in `requires` has a term within those limits.
pub data Fallback { name: Text, accepts: Limits, requires: Map<Text, Limits> = Map() }

pub data Rule {
  preferred: Limits,
  fallbacks: List<Fallback> = [],  // best first
  red_line: Bool = false,          // a term that's outside every position goes to counsel
}

// Maps each of several topics to the name of one of its fallbacks.
pub type Combination = Map<Text, Text>

// A playbook as it's written, before its names are checked.
pub data Draft {
  currency: Text,
  rules: Map<Text, Rule>,
  never_together: List<Combination> = [],
  ignored_topics: List<Text> = [],
  max_holidays: u8 = 0,  // the most public holidays to allow for in a period of business days
}

pub Fallback is Json
pub Rule is Json
pub Draft is Json

// A fallback, by its topic and its place among that topic's fallbacks.
pub data Concession { topic: Text, at: Size }

// No term stands at a fallback that an earlier one hides, so a combination that names it applies
// from the first that does. Returns that one's place, or `named` if there's none.
pub fn Rule.conceded_from(self, named: Size, basis: Basis) -> Size {
  require named < @fallbacks.size
  claim result == counts_as(self, named, basis)

  later = @fallbacks[named]
  @fallbacks[..named].find_where(earlier => earlier.hides(later, basis)) else named
}

fn Fallback.hides(self, later: Fallback, basis: Basis) -> Bool {
  claim result == hides(self, later, basis)

  @accepts.covers(later.accepts, basis)
    and @requires.all(
      (topic, limits) => later.requires.get(topic) is some(other) and limits.covers(other, basis)
    )
}

pub type Playbook {
  pub readonly currency: Text,
  pub readonly rules: Map<Text, Rule>,
  pub readonly never_together: List<List<Concession>>,
  pub readonly ignored_topics: Set<Text>,
  pub readonly max_holidays: u8,
}
  claim every combination in @never_together {
    every concession in combination {
      @rules.get(concession.topic) is some(rule) and concession.at < rule.fallbacks.size
    }
  }
  claim every _, rule in @rules {
    every fallback in rule.fallbacks {
      every topic, _ in fallback.requires { @rules.has(topic) }
    }
  }

pub type PlaybookError =
  | no_rule(topic: Text)
  | no_fallback(topic: Text, name: Text)
  | repeated_fallback(topic: Text, name: Text)
  | unknown_protection(topic: Text, name: Text, protection: Text)
  | protects_itself(topic: Text, name: Text)
  | ignores_rule(topic: Text)
  | short_combination

PlaybookError is Shown {
  fn text(self) -> Text {
    match self {
      :no_rule(topic) => "there's no rule for \"{topic}\""
      :no_fallback(topic, name) => "\"{topic}\" has no fallback named \"{name}\""
      :repeated_fallback(topic, name) => "\"{topic}\" has two fallbacks named \"{name}\""
      :unknown_protection(topic, name, protection) => "there's no rule for \"{protection}\", which the fallback \"{name}\" of \"{topic}\" requires"
      :protects_itself(topic, name) => "the fallback \"{name}\" requires its own topic, \"{topic}\""
      :ignores_rule(topic) => "\"{topic}\" has a rule, so it can't be ignored"
      :short_combination => "each entry in never_together needs at least two topics"
    }
  }
}

// These are the concessions that a combination names, with none left out and none added.
pub spec fn stands_for(
  concessions: [Concession],
  names: Combination,
  rules: Map<Text, Rule>,
) -> Bool {
  concessions.size == names.size and every at, entry in names.entry_list() {
    is_named(concessions[at], entry.key, entry.value, rules)
  }
}

// The concession is the first of the topic's fallbacks that has this name.
pub spec fn is_named(
  concession: Concession,
  topic: Str,
  name: Str,
  rules: Map<Text, Rule>,
) -> Bool {
  concession.topic == topic
    and rules.get(topic) is some(rule)
    and rule.fallbacks.get(concession.at) is some(fallback)
    and fallback.name == name
    and every better in 0..concession.at { rule.fallbacks[better].name != name }
}

// A misspelled name is refused, since it would quietly turn off a part of the playbook.
pub fn Playbook.new(draft: Draft) -> Playbook fails PlaybookError {
  // The playbook says all that the client wrote, and nothing else.
  claim if succeeds {
    result.currency == draft.currency
      and identical(result.rules, draft.rules)
      and result.max_holidays == draft.max_holidays
  }

  claim if succeeds {
    every topic: Text {
      result.ignored_topics.has(topic) == draft.ignored_topics.has(topic)
    }
  }

  claim if succeeds {
    result.never_together.size == draft.never_together.size
      and every at, names in draft.never_together {
        stands_for(result.never_together[at], names, draft.rules)
      }
  }

  for topic, rule in draft.rules { check_fallbacks(topic, rule, draft.rules) }
  for topic in draft.ignored_topics {
    if draft.rules.has(topic) { fail PlaybookError.ignores_rule(topic) }
  }

  Playbook {
    currency: draft.currency,
    rules: draft.rules,
    never_together: draft.never_together.map(names => find_concessions(names, draft.rules)),
    ignored_topics: Set.of(draft.ignored_topics),
    max_holidays: draft.max_holidays,
  }
}

// Says whether any position or protection has a cap figure that comes to nothing without fees.
pub fn Playbook.needs_fees(self) -> Bool {
  claim result == needs_fees(self)

  @rules.any(
    (_, rule) => rule.preferred.need_fees()
      or rule.fallbacks.any(
        fallback => fallback.accepts.need_fees()
          or fallback.requires.any((_, limits) => limits.need_fees())
      )
  )
}

fn check_fallbacks(topic: Str, rule: Rule, rules: Map<Text, Rule>) {
  claim if succeeds {
    every fallback in rule.fallbacks {
      every protection, _ in fallback.requires { rules.has(protection) }
    }
  }

  var names = Set<Text>()
  for fallback in rule.fallbacks {
    if names.has(fallback.name) { fail PlaybookError.repeated_fallback(topic, fallback.name) }
    names.add(fallback.name)

    for protection, _ in fallback.requires {
      if protection == topic { fail PlaybookError.protects_itself(topic, fallback.name) }
      if not rules.has(protection) {
        fail PlaybookError.unknown_protection(topic, fallback.name, protection)
      }
    }
  }
}

fn find_concessions(names: Combination, rules: Map<Text, Rule>) -> List<Concession> {
  claim if succeeds { stands_for(result, names, rules) }

  if names.size < 2 { fail PlaybookError.short_combination }

  names.map((topic, name) => {
    rule = rules.get(topic) else fail PlaybookError.no_rule(topic)
    at = rule.fallbacks.find_where(fallback => fallback.name == name)
      else fail PlaybookError.no_fallback(topic, name)
    Concession { topic, at }
  })
}
