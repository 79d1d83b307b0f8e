{
  "home": {"lineup": ["p9", "p10"], "cards": []},
  "away": {"lineup": ["p2", "p3"], "cards": [{"player": "p3", "color": "red", "offence": "serious foul play", "overturned": true}]}
}
