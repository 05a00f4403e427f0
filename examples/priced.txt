pump, parts: covered by factory, and Acme pays 900.00 of 900.00
pump, labor: covered by plan, and Shield pays 160.00 of 300.00
  the customer pays 140.00
  factory reached its age limit of 12 months on 2026-01-01
gasket, parts: covered by plan, and Shield pays 96.00 of 120.01
  the customer pays 24.01
  factory doesn't extend to this damage from pump
gasket, labor: covered by plan, and Shield pays 480.00 of 600.00
  the customer pays 120.00
  factory reached its age limit of 12 months on 2026-01-01
belt, parts: excluded, so the customer pays 40.00
  factory excludes belt
  plan excludes belt

Bill:
  Acme pays 900.00
    factory: price 900.00, deductible 0.00, copay 0.00, over cap 0.00, pays 900.00
  Shield pays 736.00
    plan: price 1020.01, deductible 100.00, copay 184.01, over cap 0.00, pays 736.00, cap left 4264.00
  The customer pays 324.01
    100.00 deductible under plan
    184.01 copay under plan
    40.00 for what no term covers
  Total: 1960.01
