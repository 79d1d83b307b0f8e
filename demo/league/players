[
  {"id": "p1", "name": "Ana Ruiz", "registrations": [{"from": "2026-09-01", "team": "Rovers"}, {"from": "2027-01-04", "team": "United"}]},
  {"id": "p2", "name": "Bea Okafor", "registrations": [{"from": "2026-09-01", "team": "Rovers"}]},
  {"id": "p3", "name": "Cleo Park", "registrations": [{"from": "2026-09-01", "team": "Rovers"}]},
  {"id": "p4", "name": "Dana Weiss", "registrations": [{"from": "2026-09-01", "team": "United"}]},
  {"id": "p5", "name": "Eve Laurent", "registrations": [{"from": "2026-09-01", "team": "United"}]},
  {"id": "p6", "name": "Fay Nguyen", "registrations": [{"from": "2026-09-01", "team": "United"}]},
  {"id": "p7", "name": "Gia Rossi", "registrations": [{"from": "2026-09-01", "team": "Athletic"}]},
  {"id": "p8", "name": "Hana Sato", "registrations": [{"from": "2026-09-01", "team": "Athletic"}]},
  {"id": "p9", "name": "Ida Berg", "registrations": [{"from": "2026-09-01", "team": "Wanderers"}]},
  {"id": "p10", "name": "Jo Mensah", "registrations": [{"from": "2026-09-01", "team": "Wanderers"}]}
]
