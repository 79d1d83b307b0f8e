[
  {"id": "L1", "kickoff": "2026-11-21T10:00", "home": "Rovers", "away": "Athletic", "status": "played"},
  {"id": "L2", "kickoff": "2026-11-21T10:00", "home": "United", "away": "Wanderers", "status": "played"},
  {"id": "L3", "kickoff": "2026-12-12T10:00", "home": "Wanderers", "away": "Rovers", "status": "played"},
  {"id": "L4", "kickoff": "2026-12-12T10:00", "home": "Athletic", "away": "United", "status": "played"},
  {"id": "L5", "kickoff": "2026-12-19T10:00", "home": "Rovers", "away": "United", "status": "postponed"},
  {"id": "L6", "kickoff": "2026-12-19T10:00", "home": "Athletic", "away": "Wanderers", "status": "played"},
  {"id": "L7", "kickoff": "2027-01-09T10:00", "home": "United", "away": "Rovers", "status": "scheduled"},
  {"id": "L8", "kickoff": "2027-01-10T13:30", "home": "Wanderers", "away": "Athletic", "status": "scheduled"}
]
