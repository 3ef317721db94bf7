{
  "request_limit": {"requests": 50, "seconds": 1},
  "tempos": ["slow", "medium", "fast"],
  "voices": ["female", "male", "instrumental"],
  "sound_codes": {
    "SF": {"tempo": "slow", "voice": "female"},
    "SM": {"tempo": "slow", "voice": "male"},
    "SI": {"tempo": "slow", "voice": "instrumental"},
    "MF": {"tempo": "medium", "voice": "female"},
    "MM": {"tempo": "medium", "voice": "male"},
    "FF": {"tempo": "fast", "voice": "female"},
    "FM": {"tempo": "fast", "voice": "male"}
  },
  "rules": {"max_tempo_run": 2, "max_voice_run": 3, "artist_separation": 8},
  "max_steps_back": 200,
  "clocks": [
    {
      "days": ["mon", "tue", "wed", "thu", "fri"],
      "hours": [6, 7, 8],
      "slots": [
        {"minute": 5, "category": "hits"},
        {"minute": 20, "category": "gold"},
        {"minute": 35, "category": "hits"},
        {"minute": 50, "category": "hits"}
      ]
    },
    {
      "hours": [12],
      "slots": [
        {"minute": 0, "song": "noon-theme"},
        {"minute": 10, "category": "gold"},
        {"minute": 20, "category": "gold"},
        {"minute": 30, "category": "hits"},
        {"minute": 40, "category": "gold"},
        {"minute": 50, "category": "gold"}
      ]
    },
    {
      "slots": [
        {"minute": 0, "category": "hits"},
        {"minute": 10, "category": "gold"},
        {"minute": 20, "category": "gold"},
        {"minute": 30, "category": "hits"},
        {"minute": 40, "category": "gold"},
        {"minute": 50, "category": "gold"}
      ]
    }
  ]
}
