{
  "home": {"lineup": ["p1", "p2", "p3"], "cards": [{"player": "p2", "color": "yellow"}]},
  "away": {"lineup": ["p7", "p8"], "cards": []}
}
