{
  "home": {"lineup": ["p7", "p8"], "cards": []},
  "away": {"lineup": ["p4", "p5", "p6"], "cards": []}
}
