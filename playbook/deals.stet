// A deal's documents, and which of their terms are in force.

import json { Json }
import ./caps { Cap, Money }
import ./periods { Period }

// What a document says about one topic.
pub type Term =
  | cap(Cap)
  | period(Period)
  | choice(Text)  // such as a governing law
  | struck        // the clause is removed, whatever a lower document says

pub type Kind = main_agreement | schedule | order_form | amendment

pub data Document { name: Text, kind: Kind, terms: Map<Text, Term> }

pub Term is Json
pub Kind is Json
pub Document is Json

pub data Deal {
  currency: Text,
  annual_fees: Money,
  // The order of precedence. An earlier rank prevails, and documents in one rank are equal.
  ranks: List<List<Document>>,
}

// What the deal as a whole says about one topic.
pub type Effective =
  | stated(Term)
  | unstated
  | disputed  // documents of equal rank disagree, and no higher one settles it

pub fn Deal.effective(self, topic: Str) -> Effective {
  // The highest rank that mentions the topic decides it, and no lower one has any say.
  claim (result is :unstated) == every rank in @ranks { not mentions(rank, topic) }
  claim every at, rank in @ranks {
    if mentions(rank, topic) and every higher in 0..at { not mentions(@ranks[higher], topic) } {
      result == agreed_in(rank, topic)
    }
  }

  at = @governing_rank(topic) else return :unstated
  agreed_in(@ranks[at], topic)
}

fn Deal.governing_rank(self, topic: Str) -> Size? {
  @ranks.find_where(rank => mentions(rank, topic))
}

fn mentions(rank: [Document], topic: Str) -> Bool {
  rank.any(document => document.terms.has(topic))
}

fn agreed_in(rank: [Document], topic: Str) -> Effective {
  claim (result is :unstated) == every document in rank { not document.terms.has(topic) }
  claim if result is :stated(agreed) {
    every document in rank {
      if document.terms.get(topic) is some(own) { own == agreed }
    }
  }

  claim if result is :disputed {
    any a in rank {
      any b in rank {
        a.terms.has(topic) and b.terms.has(topic) and a.terms[topic] != b.terms[topic]
      }
    }
  }

  first = rank.first_where(document => document.terms.has(topic)) else return :unstated
  term = first.terms[topic]
  is_agreed = rank.all(document => not document.terms.has(topic) or document.terms[topic] == term)
  if is_agreed { :stated(term) } else { :disputed }
}

// Lists each topic that any document mentions, once, in order of precedence.
pub fn Deal.topics(self) -> List<Text> {
  claim every rank in @ranks {
    every document in rank {
      every topic, _ in document.terms { result.has(topic) }
    }
  }

  claim every topic in result {
    any rank in @ranks { mentions(rank, topic) }
  }

  mentioned = @ranks.flat_map(rank => rank.flat_map(document => document.terms.keys()))
  Set.of(mentioned).keys()
}

// One document's term, for showing a reader where an effective term came from.
pub data Source { document: Text, term: Term, is_overridden: Bool }

pub fn Deal.sources(self, topic: Str) -> List<Source> {
  governing = @governing_rank(topic) else return []
  var sources = List<Source>()
  for at, rank in @ranks {
    for document in rank {
      term = document.terms.get(topic) else continue
      sources.push(Source { document: document.name, term, is_overridden: at > governing })
    }
  }

  sources
}

pub data Change { topic: Text, term: Term }

// Returns the deal with these changes in an amendment that prevails over all its documents.
pub fn Deal.amended(self, changes: [Change]) -> Deal {
  claim result.currency == @currency and result.annual_fees == @annual_fees
  claim every topic: Text {
    if changes.any(change => change.topic == topic) {
      result.effective(topic) is :stated(term)
        and any change in changes { change.topic == topic and change.term == term }
    } else {
      result.effective(topic) == @effective(topic)
    }
  }

  terms = Map.of(changes, change => (change.topic, change.term))
  amendment = Document { name: @unused_name(), kind: :amendment, terms }
  var ranks = copy @ranks
  ranks.insert(0, [amendment])
  Deal { ..self, ranks }
}

fn Deal.unused_name(self) -> Text {
  var name = "Counterproposal", round = 1
  while @ranks.any(rank => rank.any(document => document.name == name)) {
    round += 1
    name = "Counterproposal {round}"
  }

  name
}
