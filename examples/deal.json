{
  "currency": "USD",
  "annual_fees": 120000.00,
  "precedence": [["Order Form"], ["Security Schedule"], ["Master Agreement"]],
  "documents": [
    {
      "name": "Master Agreement",
      "kind": "main_agreement",
      "terms": {
        "liability_cap": {"cap": {"greater_of": [{"amount": 100000.00}, {"months_of_fees": 12}]}},
        "data_breach_cap": {"cap": "unlimited"},
        "termination_notice": {"period": {"months": 1}},
        "governing_law": {"choice": "Delaware"}
      }
    },
    {
      "name": "Security Schedule",
      "kind": "schedule",
      "terms": {"breach_notice": {"period": {"hours": 72}}}
    },
    {
      "name": "Order Form",
      "kind": "order_form",
      "terms": {
        "data_breach_cap": {"cap": {"percent_of_fees": 500}},
        "invoicing": {"choice": "quarterly"}
      }
    }
  ]
}
