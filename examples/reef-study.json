{
  "title": "Reef study",
  "sponsor": "Ocean Fund",
  "deadline": "2099-03-02T17:00:00Z",
  "lead": "north",
  "lead_investigator": "ada",
  "institutions": {
    "north": {
      "name": "North University",
      "overhead": {"rate_percent": 50, "excluded_categories": ["equipment"], "subcontract_cap_cents": 2500000}
    },
    "south": {"name": "South College", "overhead": {"rate_percent": 20}},
    "west": {"name": "West Institute", "overhead": {"rate_percent": 60, "subcontract_cap_cents": 5000000}}
  },
  "staff": {
    "ada": {"name": "Ada", "institution": "north"},
    "ben": {"name": "Ben", "institution": "north"},
    "cy": {"name": "Cy", "institution": "west"},
    "di": {"name": "Di", "institution": "south"}
  },
  "lines": {
    "ada-pay": {"description": "Ada's salary", "category": "salary", "amount_cents": 10000000, "holder": {"person": "ada"}},
    "ben-pay": {"description": "Ben's salary", "category": "salary", "amount_cents": 4000000, "holder": {"person": "ben"}},
    "boat": {"description": "Boat hire", "category": "travel", "amount_cents": 500000, "holder": {"institution": "south"}},
    "cy-pay": {"description": "Cy's salary", "category": "salary", "amount_cents": 5000000, "holder": {"person": "cy"}},
    "di-pay": {"description": "Di's salary", "category": "salary", "amount_cents": 1000000, "holder": {"person": "di"}},
    "sonar": {"description": "Sonar", "category": "equipment", "amount_cents": 3000000, "holder": {"institution": "north"}}
  }
}
