{
  "home": {"lineup": ["p1", "p2", "p3"], "cards": [{"player": "p1", "color": "red", "offence": "violent conduct"}]},
  "away": {"lineup": ["p4", "p5", "p6"], "cards": []}
}
