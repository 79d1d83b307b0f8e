{
  "warnings": [
    {"counted_in": "league", "at": 3, "ban": {"games": 1, "crosses": false}},
    {"counted_in": "league", "at": 5, "then_every": 2, "ban": {"games": 2, "crosses": false}},
    {"counted_in": "cup", "at": 2, "then_every": 2, "ban": {"games": 1, "crosses": false}}
  ],
  "two_yellows": {"games": 1, "crosses": false},
  "red_cards": {
    "denying a goal": {"games": 1, "crosses": false},
    "serious foul play": {"games": 2, "crosses": false},
    "violent conduct": {"games": 3, "crosses": true}
  },
  "abandoned_games_serve": false,
  "walkovers_serve": true
}
