{
  "title": "Night Bus",
  "artist": "Mara Quill",
  "contract": {
    "controlled_percent": 75, "cap_songs": 5, "rate_date": "2025-03-14",
    "reserve_percent": 25, "reserve_quarters": 2
  },
  "rate_tables": [
    {"from": "2025-01-01", "per_song": 0.127, "per_minute": 0.0245},
    {"from": "2026-01-01", "per_song": 0.131, "per_minute": 0.0252}
  ],
  "writers": [
    {"name": "Mara Quill", "publisher": "Quill Songs", "controlled": true},
    {"name": "Teo Marsh", "publisher": "Harbor Music", "controlled": false},
    {"name": "Ida Sorrel", "publisher": "Harbor Music", "controlled": false},
    {"name": "Léon Abara", "publisher": "Old Oak Publishing", "controlled": false}
  ],
  "tracks": [
    {"title": "Last Stop", "length": "3:41", "shares": [{"writer": "Mara Quill", "percent": 100}]},
    {"title": "Sodium Light", "length": "6:10", "shares": [{"writer": "Mara Quill", "percent": 100}]},
    {"title": "Exact Fare", "length": "4:02", "shares": [
      {"writer": "Mara Quill", "percent": 60},
      {"writer": "Teo Marsh", "percent": 40}
    ]},
    {"title": "Paper Moonlight", "length": "2:58", "shares": [{"writer": "Ida Sorrel", "percent": 100}]},
    {"title": "The Long River", "length": "7:25", "shares": [{"writer": "Léon Abara", "percent": 100}]},
    {"title": "Winter Waltz", "length": "5:20", "shares": [
      {"writer": "Ida Sorrel", "percent": 50},
      {"writer": "Léon Abara", "percent": 50}
    ]}
  ],
  "editions": [
    {"name": "CD", "tracks": ["Last Stop", "Sodium Light", "Exact Fare", "Paper Moonlight", "The Long River"]},
    {"name": "Deluxe LP", "tracks": [
      "Last Stop", "Sodium Light", "Exact Fare", "Paper Moonlight", "The Long River", "Winter Waltz"
    ]},
    {"name": "Single", "cap_songs": 2, "reserve_percent": 0, "tracks": ["Last Stop", "Paper Moonlight"]}
  ],
  "exceptions": [
    {"track": "The Long River", "editions": ["CD"], "percent": 75},
    {"track": "Paper Moonlight", "editions": ["Single"], "above_cap": true}
  ]
}
