water-pump, parts: covered by pump-guarantee, and Acme Parts pays
water-pump, labor: covered by powertrain-plan, and Shield Insurance pays
  pump-guarantee doesn't pay for labor
  factory reached its age limit of 12 months on 2025-09-01
head-gasket, parts: covered by powertrain-plan, and Shield Insurance pays
  pump-guarantee doesn't extend to this damage from water-pump
  factory reached its usage limit of 2000 (at least 2350 used)
fan-belt, parts: excluded
  pump-guarantee doesn't extend to this damage from water-pump
  factory excludes fan-belt
  powertrain-plan excludes fan-belt
transmission, labor: pending, until records are supplied
  factory reached its age limit of 12 months on 2025-09-01
  powertrain-plan needs a record of transmission fluid between 2024-09-01 and 2026-05-20

Missing records:
  a record of transmission fluid between 2024-09-01 and 2026-05-20
