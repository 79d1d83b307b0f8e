[
  {"id": "C1", "kickoff": "2026-12-05T14:00", "home": "Rovers", "away": "United", "status": "played"}
]
