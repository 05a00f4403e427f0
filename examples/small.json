{
  "machine": {
    "in_service": "2025-01-01",
    "parts": [{"id": "engine"}, {"id": "pump", "parent": "engine"}],
    "readings": [{"date": "2026-03-01", "usage": 1400}]
  },
  "terms": [
    {
      "id": "factory",
      "payer": "Acme",
      "kind": {"factory": {"covers": ["engine"]}},
      "parts": {"months": 24, "usage": 2000},
      "labor": {"months": 12}
    }
  ],
  "breakdown": {"date": "2026-03-01", "failures": [{"part": "pump", "cause": "defect"}]}
}
