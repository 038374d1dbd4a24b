{
  "exhibits": [
    {
      "name": "Down the shaft",
      "command": ["./descent.sh"],
      "welcome": "Choose a level",
      "tours": [
        {"name": "the old sea", "steps": [{"press": "1"}, {"expect": "shallow sea"}, {"pause": 12}]},
        {
          "name": "horses and brine",
          "steps": [
            {"press": "2"}, {"expect": "Horses walked"}, {"pause": 8},
            {"press": "enter"}, {"expect": "Choose a level"}, {"pause": 1},
            {"press": "3"}, {"expect": "A liter of this lake"}, {"pause": 8}
          ]
        }
      ]
    },
    {
      "name": "The lamp room",
      "command": ["./tally.sh"],
      "welcome": "Your name:",
      "keep_first_key": true,
      "tours": [
        {
          "name": "signing in",
          "steps": [
            {"type": "Kinga"}, {"press": "enter"}, {"expect": "No. 1"}, {"pause": 2},
            {"type": "Old Skarbnik"}, {"press": "enter"}, {"expect": "No. 2"}, {"pause": 3}
          ]
        }
      ]
    }
  ]
}
