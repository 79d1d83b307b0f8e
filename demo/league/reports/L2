{
  "home": {"lineup": ["p4", "p5", "p6"], "cards": [{"player": "p4", "color": "yellow"}, {"player": "p4", "color": "yellow"}]},
  "away": {"lineup": ["p9", "p10"], "cards": []}
}
