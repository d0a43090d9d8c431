// Playbooks, deals and stances as JSON. Reading is strict, since a misspelled field that was
// skipped could drop a protection or an override.

import json { Json }
import ./caps { Money }
import ./deals { Deal, Document }
import ./limits { Limits }
import ./positions { Draft, Playbook, PlaybookError }
import ./stances { Leeway, Stance, StanceError }

data DealFile {
  currency: Text,
  annual_fees: Money,
  precedence: List<List<Text>>,  // the names of the documents in each rank
  documents: List<Document>,
}

DealFile is Json

pub type DealError =
  | repeated_name(document: Text)
  | no_document(document: Text)
  | ranked_twice(document: Text)
  | unranked(document: Text)
  | not_one_main_agreement

DealError is Shown {
  fn text(self) -> Text {
    match self {
      :repeated_name(document) => "two documents are named \"{document}\""
      :no_document(document) => "precedence names \"{document}\", which isn't among the documents"
      :ranked_twice(document) => "precedence names \"{document}\" twice"
      :unranked(document) => "precedence leaves out \"{document}\""
      :not_one_main_agreement => "a deal needs exactly one main_agreement"
    }
  }
}

// The file has the deal's currency and fees, and ranks the same documents in the same way. Reading
// and writing both keep to this, so neither can settle a dispute or undo an override.
spec fn is_file_of(deal: Deal, file: DealFile) -> Bool {
  file.currency == deal.currency
    and file.annual_fees == deal.annual_fees
    and is_ranked_by(file.precedence, deal.ranks)
    and are_the_same_documents(file.documents, deal.ranks)
}

spec fn is_ranked_by(precedence: [List<Text>], ranks: [List<Document>]) -> Bool {
  precedence.size == ranks.size and every at, rank in ranks { are_named(rank, precedence[at]) }
}

spec fn are_named(rank: [Document], names: [Text]) -> Bool {
  names.size == rank.size and every at, document in rank { document.name == names[at] }
}

spec fn is_among(document: Document, documents: [Document]) -> Bool {
  any other in documents { identical(other, document) }
}

spec fn are_the_same_documents(documents: [Document], ranks: [List<Document>]) -> Bool {
  (every rank in ranks {
    every document in rank { is_among(document, documents) }
  })
    and every document in documents {
      any rank in ranks { is_among(document, rank) }
    }
}

pub fn read_playbook(source: [u8]) -> Playbook fails json.Error | PlaybookError {
  Playbook.new(json.decode_strict<Draft>(source))
}

pub fn read_deal(source: [u8]) -> Deal fails json.Error | DealError {
  deal_in(json.decode_strict<DealFile>(source))
}

fn deal_in(file: DealFile) -> Deal {
  claim if succeeds { is_file_of(result, file) }

  // An order form that's reviewed alone would pass every rule that wants a clause to be absent.
  if file.documents.count(document => document.kind is :main_agreement) != 1 {
    fail DealError.not_one_main_agreement
  }

  Deal {
    currency: file.currency,
    annual_fees: file.annual_fees,
    ranks: rank_documents(file.documents, file.precedence),
  }
}

// Each document has to have exactly one place in the order of precedence.
fn rank_documents(documents: [Document], precedence: [List<Text>]) -> List<List<Document>> {
  claim if succeeds { is_ranked_by(precedence, result) }
  claim if succeeds { are_the_same_documents(documents, result) }

  var by_name = Map<Text, Document>()
  for at, document in documents {
    invariant every name, found in by_name { found.name == name and is_among(found, documents) }
    invariant every done in 0..at {
      by_name.get(documents[done].name) is some(found) and identical(found, documents[done])
    }

    if by_name.has(document.name) { fail DealError.repeated_name(document.name) }
    by_name[document.name] = document
  }

  var ranks = List<List<Document>>(), ranked = Set<Text>()
  for at, names in precedence {
    invariant is_ranked_by(precedence[..at], ranks)
    invariant every rank in ranks {
      every document in rank { is_among(document, documents) }
    }

    invariant every name in ranked {
      by_name.get(name) is some(found) and any rank in ranks { is_among(found, rank) }
    }

    var rank = List<Document>()
    for place, name in names {
      invariant are_named(rank, names[..place])
      invariant every document in rank { is_among(document, documents) }
      invariant every seen in ranked {
        by_name.get(seen) is some(found)
          and (is_among(found, rank) or any higher in ranks { is_among(found, higher) })
      }

      if ranked.has(name) { fail DealError.ranked_twice(name) }
      ranked.add(name)
      rank.push(by_name.get(name) else fail DealError.no_document(name))
    }

    ranks.push(rank)
  }

  for document in documents {
    if not ranked.has(document.name) { fail DealError.unranked(document.name) }
  }

  ranks
}

pub fn write_deal(deal: Deal) -> Text fails TooDeep { json.pretty(json.encode_deep(file_of(deal))) }

fn file_of(deal: Deal) -> DealFile {
  claim is_file_of(deal, result)

  DealFile {
    currency: deal.currency,
    annual_fees: deal.annual_fees,
    precedence: deal.ranks.map(rank => rank.map(document => document.name)),
    documents: deal.ranks.flat_map(rank => rank),
  }
}

// A stance's entry is either the word "firm", or limits as a playbook writes them.
type StanceEntry = word(StanceWord) | limits(Limits)
type StanceWord = firm

StanceEntry is Json { tag = :untagged }

pub fn read_stance(source: [u8], playbook: Playbook, deal: Deal) -> Stance
    fails json.Error | StanceError {
  var by_topic = Map<Text, Leeway>()
  for topic, entry in json.decode_strict<Map<Text, StanceEntry>>(source) {
    by_topic[topic] = match entry {
      :word(:firm) => :firm
      :limits(limits) => :within(limits)
    }
  }

  Stance.new(by_topic, playbook, deal)
}
