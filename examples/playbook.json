{
  "currency": "USD",
  "max_holidays": 1,
  "rules": {
    "liability_cap": {
      "preferred": {"cap": {"at_least": {"months_of_fees": 24}}},
      "fallbacks": [
        {
          "name": "one year's fees",
          "accepts": {"cap": {"at_least": {"months_of_fees": 12}}},
          "requires": {"data_breach_cap": {"cap": {"at_least": {"amount": 1000000.00}}}}
        }
      ]
    },
    "data_breach_cap": {
      "preferred": {"cap": {"at_least": "unlimited"}},
      "fallbacks": [
        {"name": "capped", "accepts": {"cap": {"at_least": {"amount": 500000.00}}}}
      ]
    },
    "breach_notice": {
      "preferred": {"period": {"at_most": {"hours": 48}}},
      "fallbacks": [
        {"name": "slow notice", "accepts": {"period": {"at_most": {"days": 5}}}}
      ]
    },
    "termination_notice": {
      "preferred": {"period": {"at_least": {"days": 60}}},
      "fallbacks": [
        {"name": "short notice", "accepts": {"period": {"at_least": {"days": 30}}}}
      ]
    },
    "governing_law": {"preferred": {"one_of": ["New York", "Delaware"]}},
    "exclusivity": {"preferred": {"absent": true}, "red_line": true}
  },
  "never_together": [
    {"data_breach_cap": "capped", "breach_notice": "slow notice"}
  ],
  "ignored_topics": ["invoicing"]
}
