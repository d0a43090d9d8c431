// Terms and limits in a lawyer's words, each with the figure that it's compared by.

import playbook { Basis, Cap, Limits, Period, Term }

pub data Wording { currency: Text, basis: Basis }

pub fn Wording.term(self, term: Term) -> Text {
  match term {
    :cap(cap) => @cap(cap)
    :period(period) => @period(period)
    :choice(choice) => "\"{choice}\""
    :struck => "struck out"
  }
}

pub fn Wording.limits(self, limits: Limits) -> Text {
  var allowed = List<Text>()
  if limits.cap is some(range) {
    allowed.push(bounds(range.at_least.map(cap => @cap(cap)), range.at_most.map(cap => @cap(cap))))
  }

  if limits.period is some(range) {
    allowed.push(
      bounds(
        range.at_least.map(period => @period(period)),
        range.at_most.map(period => @period(period)),
      )
    )
  }

  for choice in limits.one_of { allowed.push(@term(:choice(choice))) }
  if limits.absent { allowed.push("no such clause") }
  allowed.join(" or ")
}

fn bounds(at_least: Text?, at_most: Text?) -> Text {
  var parts = List<Text>()
  if at_least is some(low) { parts.push("at least {low}") }
  if at_most is some(high) { parts.push("at most {high}") }
  parts.join(" and ")
}

fn Wording.cap(self, cap: Cap) -> Text {
  if cap is :amount(_) | :unlimited { return @formula(cap) }

  price = cap.price(@basis.annual_fees) else return "{@formula(cap)} (unlimited)"
  hedge = if price.has_fraction { "just over " } else { "" }
  "{@formula(cap)} ({hedge}{@money(price.cents)})"
}

fn Wording.formula(self, cap: Cap) -> Text {
  match cap {
    :amount(money) => @money(money.units)
    :months_of_fees(months) => "{Int(months).with_noun("month")} of fees"
    :percent_of_fees(percent) => "{percent}% of annual fees"
    :greater_of(a, b) => "the greater of {@formula(a)} and {@formula(b)}"
    :lesser_of(a, b) => "the lesser of {@formula(a)} and {@formula(b)}"
    :unlimited => "unlimited"
  }
}

fn Wording.money(self, cents: i128) -> Text {
  "{@currency} {(cents / 100).text().with_commas()}.{Int(cents % 100).zero_pad(2)}"
}

fn Wording.period(self, period: Period) -> Text {
  (count, unit) = match period {
    :hours(count) => return Int(count).with_noun("hour")
    :days(count) => return Int(count).with_noun("day")
    :weeks(count) => (count, "week")
    :business_days(count) => (count, "business day")
    :months(count) => (count, "month")
    :years(count) => (count, "year")
  }

  span = period.span(@basis.holidays)
  from = if span.shortest == span.longest { "" } else { "{(span.shortest / 24).with_commas()} to " }
  "{Int(count).with_noun(unit)} ({from}{(span.longest / 24).with_noun("day")})"
}
