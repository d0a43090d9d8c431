// What the other side has said that it will agree to.

import ./deals { Change, Deal, Term }
import ./limits { Basis, Limits }
import ./positions { Playbook }

// How far the other side will move on one topic.
pub type Leeway =
  | firm            // the topic can't be changed at all
  | within(Limits)  // it can be changed only to a term that these allow

pub fn Leeway.permits(self, term: Term, basis: Basis) -> Bool {
  self is :within(limits) and limits.allow(:stated(term), basis)
}

// A topic that isn't listed is free.
pub type Stance { pub readonly by_topic: Map<Text, Leeway> }

pub type StanceError = unknown_topic(topic: Text)

StanceError is Shown {
  fn text(self) -> Text {
    match self {
      :unknown_topic(topic) => "neither the playbook nor any document names \"{topic}\""
    }
  }
}

// Returns the stance of a side that has ruled nothing out.
pub fn Stance.free() -> Stance { Stance { by_topic: Map() } }

// A misspelled topic is refused, since it would quietly leave the real one free.
pub fn Stance.new(by_topic: Map<Text, Leeway>, playbook: Playbook, deal: Deal) -> Stance
    fails StanceError {
  claim if succeeds { identical(result.by_topic, by_topic) }

  in_documents = Set.of(deal.topics())
  for topic, _ in by_topic {
    if not (playbook.rules.has(topic)
        or playbook.ignored_topics.has(topic)
        or in_documents.has(topic)) {
      fail StanceError.unknown_topic(topic)
    }
  }

  Stance { by_topic }
}

pub fn Stance.rules_out(self, change: Change, basis: Basis) -> Bool {
  @by_topic.get(change.topic) is some(leeway) and not leeway.permits(change.term, basis)
}

// Lists the topics on which these changes go against the stance, in their order.
pub fn Stance.topics_against(self, changes: [Change], basis: Basis) -> List<Text> {
  claim result.is_empty() == every change in changes { not @rules_out(change, basis) }

  changes.filter(change => @rules_out(change, basis)).map(change => change.topic)
}
