{
  "liability_cap": "firm",
  "data_breach_cap": {"cap": {"at_most": {"amount": 2000000.00}}}
}
