{
  "machine": {
    "in_service": "2024-09-01",
    "parts": [
      {"id": "loader"},
      {"id": "engine", "parent": "loader"},
      {"id": "water-pump", "parent": "engine"},
      {"id": "head-gasket", "parent": "engine"},
      {"id": "fan-belt", "parent": "engine"},
      {"id": "transmission", "parent": "loader"}
    ],
    "readings": [
      {"date": "2026-05-20", "usage": 1700},
      {"date": "2026-12-14", "usage": 2350}
    ],
    "resales": ["2025-11-03"],
    "replacements": [
      {"id": "RO-118", "part": "water-pump", "date": "2026-05-20", "source": "genuine"}
    ],
    "services": [
      {"task": "coolant flush", "date": "2026-05-20"},
      {"task": "transmission fluid", "date": "2026-05-20"}
    ]
  },
  "terms": [
    {
      "id": "factory",
      "payer": "Acme Machinery",
      "kind": {"factory": {"covers": ["loader"]}},
      "parts": {"months": 36, "usage": 2000},
      "labor": {"months": 12, "usage": 2000},
      "excludes": ["fan-belt"],
      "transferable": true
    },
    {
      "id": "powertrain-plan",
      "payer": "Shield Insurance",
      "kind": {
        "extended": {"covers": ["engine", "transmission"], "bought": "2024-09-01", "counts_from": "new"}
      },
      "parts": {"months": 60, "usage": 5000},
      "labor": {"months": 60, "usage": 5000},
      "excludes": ["fan-belt"],
      "resulting_damage": "own_parts",
      "transferable": true,
      "maintenance": [
        {"task": "coolant flush", "part": "engine", "interval": {"months": 24}},
        {"task": "transmission fluid", "part": "transmission", "interval": {"months": 12}}
      ]
    },
    {
      "id": "pump-guarantee",
      "payer": "Acme Parts",
      "kind": {"guarantee": {"replacement": "RO-118"}},
      "parts": {"months": 12, "usage": 1000}
    }
  ],
  "breakdown": {
    "date": "2026-12-14",
    "failures": [
      {"part": "water-pump", "cause": "defect"},
      {"part": "head-gasket", "cause": {"damage_from": "water-pump"}, "charges": ["parts"]},
      {"part": "fan-belt", "cause": {"damage_from": "water-pump"}, "charges": ["parts"]},
      {"part": "transmission", "cause": "defect", "charges": ["labor"]}
    ]
  }
}
