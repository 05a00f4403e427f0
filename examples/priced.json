{
  "machine": {
    "in_service": "2025-01-01",
    "parts": [
      {"id": "engine"},
      {"id": "pump", "parent": "engine"},
      {"id": "gasket", "parent": "engine"},
      {"id": "belt", "parent": "engine"}
    ]
  },
  "terms": [
    {
      "id": "factory",
      "payer": "Acme",
      "kind": {"factory": {"covers": ["engine"]}},
      "parts": {"months": 24},
      "labor": {"months": 12},
      "excludes": ["belt"]
    },
    {
      "id": "plan",
      "payer": "Shield",
      "kind": {"extended": {"covers": ["engine"], "bought": "2025-01-01", "counts_from": "new"}},
      "parts": {"months": 60},
      "labor": {"months": 60},
      "excludes": ["belt"],
      "resulting_damage": "own_parts",
      "deductible": 10000,
      "percent": 80,
      "cap": {"total": 500000, "used": 0}
    }
  ],
  "breakdown": {
    "date": "2026-03-01",
    "failures": [
      {"part": "pump", "cause": "defect", "prices": {"parts": 90000, "labor": 30000}},
      {"part": "gasket", "cause": {"damage_from": "pump"}, "prices": {"parts": 12001, "labor": 60000}},
      {"part": "belt", "cause": "wear", "charges": ["parts"], "prices": {"parts": 4000}}
    ]
  }
}
