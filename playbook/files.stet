// Playbooks and deals as JSON. Reading is strict, since a misspelled field that was skipped could
// drop a protection or an override.

import json { Json }
import ./caps { Money }
import ./deals { Deal, Document }
import ./positions { Draft, Playbook, PlaybookError }

data DealFile {
  currency: Text,
  annual_fees: Money,
  precedence: List<List<Text>>,  // the names of the documents in each rank
  documents: List<Document>,
}

DealFile is Json

pub type DealError =
  | repeated_name(document: Text)
  | no_document(document: Text)
  | ranked_twice(document: Text)
  | unranked(document: Text)
  | not_one_main_agreement

DealError is Shown {
  fn text(self) -> Text {
    match self {
      :repeated_name(document) => "two documents are named \"{document}\""
      :no_document(document) => "precedence names \"{document}\", which isn't among the documents"
      :ranked_twice(document) => "precedence names \"{document}\" twice"
      :unranked(document) => "precedence leaves out \"{document}\""
      :not_one_main_agreement => "a deal needs exactly one main_agreement"
    }
  }
}

pub fn read_playbook(source: [u8]) -> Playbook fails json.Error | PlaybookError {
  Playbook.new(json.decode_strict<Draft>(source))
}

pub fn read_deal(source: [u8]) -> Deal fails json.Error | DealError {
  file = json.decode_strict<DealFile>(source)

  // An order form that's reviewed alone would pass every rule that wants a clause to be absent.
  if file.documents.count(document => document.kind is :main_agreement) != 1 {
    fail DealError.not_one_main_agreement
  }

  Deal {
    currency: file.currency,
    annual_fees: file.annual_fees,
    ranks: rank_documents(file.documents, file.precedence),
  }
}

// Each document has to have exactly one place in the order of precedence.
fn rank_documents(documents: [Document], precedence: [List<Text>]) -> List<List<Document>> {
  var by_name = Map<Text, Document>()
  for document in documents {
    if by_name.has(document.name) { fail DealError.repeated_name(document.name) }
    by_name[document.name] = document
  }

  var ranks = List<List<Document>>(), ranked = Set<Text>()
  for names in precedence {
    var rank = List<Document>()
    for name in names {
      if ranked.has(name) { fail DealError.ranked_twice(name) }
      ranked.add(name)
      rank.push(by_name.get(name) else fail DealError.no_document(name))
    }

    ranks.push(rank)
  }

  for document in documents {
    if not ranked.has(document.name) { fail DealError.unranked(document.name) }
  }

  ranks
}

pub fn write_deal(deal: Deal) -> Text fails TooDeep {
  file = DealFile {
    currency: deal.currency,
    annual_fees: deal.annual_fees,
    precedence: deal.ranks.map(rank => rank.map(document => document.name)),
    documents: deal.ranks.flat_map(rank => rank),
  }

  json.pretty(json.encode_deep(file))
}
