import ./limits { CapRange, PeriodRange }
import ./models/measures { Measures, known_periods }
import ./samples {
  at_least, at_least_days, at_least_fees, at_most, days, months_of_fees, periods_between,
}

const basis = Basis { annual_fees: 120_000, holidays: 0 }

fn terms_offered(
  present: Effective,
  written: [Term],
  limit_sets: [Limits],
  on: Basis,
  leeway: Leeway? = none,
) -> List<Term> {
  nearest_first(present, written, limit_sets, on, leeway).map(offer => offer.term)
}

fn offers(present: Effective, limit_sets: [Limits], leeway: Leeway? = none) -> List<Term> {
  written: List<Term> = if present is :stated(term) { [term] } else { [] }
  terms_offered(present, written, limit_sets, basis, leeway)
}

test "only the playbook's figures that gain something are offered, nearest first" {
  limit_sets = [at_least_days(90), at_least_days(10), at_least_days(30), at_least_days(30)]
  expect offers(:stated(days(20)), limit_sets) == [days(30), days(90)]
  expect offers(:stated(days(90)), limit_sets).is_empty()
}

test "with no figure to start from, the smallest request comes first" {
  present: Effective = each(:unstated, :disputed, :stated(:choice("to be agreed")))
  expect offers(present, [at_least_fees(24), at_least_fees(12)])
    == [months_of_fees(12), months_of_fees(24)]
}

test "an unlimited cap comes down to the highest that's allowed, before it's struck" {
  limit_sets = [
    Limits { absent: true },
    Limits { cap: CapRange { at_least: :amount(1), at_most: :amount(500_000) } },
  ]
  expect offers(:stated(:cap(:unlimited)), limit_sets) == [:cap(:amount(500_000)), :struck]
}

test "of two choices that ask as much, the preferred one comes first" {
  limit_sets = [Limits { one_of: ["Ohio", "Iowa"] }, Limits { one_of: ["Utah"] }]
  expect offers(:stated(:choice("Texas")), limit_sets) == [:choice("Ohio"), :choice("Utah")]
}

test "limits on two scales can be met together" {
  limit_sets = [at_least_days(30), Limits { period: PeriodRange { at_least: :months(1) } }]
  expect offers(:stated(days(7)), limit_sets) == [:period(:months(1)), days(30), days(31)]
}

test "a dispute is settled by what a document already offers, and not by giving more away" {
  limit_sets = [at_least_days(90), at_least_days(30)]
  expect terms_offered(:disputed, [days(100), days(120)], limit_sets, basis) == [days(100)]
  expect terms_offered(:disputed, [days(10), days(45)], limit_sets, basis) == [days(45), days(90)]
}

test "a dispute over a choice is settled by a document's own, before the preferred one" {
  limit_sets = [
    Limits { one_of: ["Ohio"] },
    Limits { one_of: ["Utah"] },
    Limits { one_of: ["Utah"] },
  ]
  expect terms_offered(:disputed, [:choice("Texas"), :choice("Utah")], limit_sets, basis)
    == [:choice("Utah"), :choice("Ohio")]
}

test "a choice is offered that two lists share, wherever it comes in them" {
  limit_sets = [Limits { one_of: ["Ohio", "Iowa"] }, Limits { one_of: ["Utah", "Iowa"] }]
  expect offers(:unstated, limit_sets).has(:choice("Iowa"))
}

test "if any period is within two ranges, one that's offered is" {
  holidays = u8(each(0..3))
  measures = Measures.new(0, holidays)
  (first_count, first_day) = each((1, 1), (17, 23))
  var others = List<Period>.filled_by(13, at => :days(u32(first_day + at)))
  others += [Period.hours(36), :months(1)]

  for low in first_count..first_count + 8 {
    own = periods_between(:business_days(u32(low)), :business_days(u32(low + 2)))
    fitting = known_periods()
      .map(period => Term.period(period))
      .filter(term => measures.allows(own, :stated(term)))
    for from in others {
      for to in others {
        other = periods_between(from, to)
        offered = terms_offered(:unstated, [], [own, other], Basis { ..basis, holidays })
        expect offered.any(term => fitting.has(term) and measures.allows(other, :stated(term)))
          == fitting.any(term => measures.allows(other, :stated(term)))
      }
    }
  }
}

test "an edge in business days allows for the worst month, and for holidays" {
  limit_sets = [
    periods_between(:business_days(1), :business_days(40)),
    periods_between(:months(1), :months(2)),
  ]

  // 23 business days last at least 31 days. With a holiday, 40 last up to 59.
  expect edges_in_business_days(limit_sets, 1)
    == [:period(:business_days(23)), :period(:business_days(40))]
  expect edges_in_business_days([at_least(:business_days(1)), limit_sets[1]], 1).is_empty()
}

test "their figure is offered where the playbook's nearer one is ruled out" {
  limit_sets = [at_least_days(90), at_least_days(30)]
  expect offers(:stated(days(10)), limit_sets, :within(periods_between(:days(45), :days(60))))
    == [days(30), days(45), days(90)]
}

test "an offer says if it's ruled out, or is a figure that only they named" {
  limit_sets = [at_least_days(90), at_least_days(60), at_least_days(30)]
  theirs = periods_between(:days(45), :days(60))
  expect nearest_first(:stated(days(10)), [days(10)], limit_sets, basis, :within(theirs)) == [
    Offer { term: days(30), is_their_figure: false, is_ruled_out: true },
    Offer { term: days(45), is_their_figure: true, is_ruled_out: false },
    Offer { term: days(60), is_their_figure: false, is_ruled_out: false },
    Offer { term: days(90), is_their_figure: false, is_ruled_out: true },
  ]
}

test "a figure of theirs that gains nothing takes no rank" {
  leeway: Leeway = each(:firm, :within(at_least_days(15)), :within(at_most(:days(60))))
  expect offers(:stated(days(10)), [at_least_days(90), at_least_days(30)], leeway)
    == [days(30), days(90)]
}

test "the playbook's figure wins a tie with theirs" {
  present: Effective = each(:unstated, :stated(months_of_fees(1)))
  theirs = Limits { cap: CapRange { at_least: :amount(120_000), at_most: :amount(500_000) } }
  expect offers(present, [at_least_fees(12)], :within(theirs)) == [months_of_fees(12)]
}

test "of two choices that ask as much, the playbook's first that fits is offered" {
  limit_sets = [Limits { one_of: ["Ohio", "Iowa", "Utah"] }]
  expect offers(:stated(:choice("Texas")), limit_sets, :within(Limits { one_of: ["Utah", "Iowa"] }))
    == [:choice("Iowa")]
}

test "business days are offered where only the two sides together have them at both ends" {
  // With a holiday, 1 business day can last 4 days, and 3 business days can last just 3.
  limit_sets = [periods_between(:business_days(1), :days(5))]
  theirs = periods_between(:days(2), :business_days(3))
  expect terms_offered(:unstated, [], limit_sets, Basis { ..basis, holidays: 1 }, :within(theirs))
    == [:period(:business_days(2))]
}
