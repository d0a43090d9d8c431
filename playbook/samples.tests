// Short ways to write the tests' deals and playbooks.

import ./deals { Deal, Document, Term }

pub fn days(count: u32) -> Term { :period(:days(count)) }

pub fn document(name: Str, terms: [(Text, Term)]) -> Document {
  Document { name, kind: :schedule, terms: Map.of(terms, pair => pair) }
}

pub fn deal_of(take ranks: List<List<Document>>) -> Deal {
  Deal { currency: "USD", annual_fees: 120_000, ranks }
}
