{
  "list_text": "", "draft_text": "", "unwritten": [],
  "ledger": {
    "notices": [{"issued_at": 1066111301, "lines": ["1. Zone 6 is open to gillnets from June 14, 2027 through June 17, 2072."]}],
    "sentences": [{
      "source": {"notice": 1, "sentence": 1},
      "effect": "opens",
      "scope": {
        "places": ["Bonneville Pool", "Spring Creek Sanctuary", "The Dalles Pool", "John Day Pool"],
        "gear": ["set gillnets", "drift gillnets"],
        "hours": {"from": 1066335840, "until": 1090010880, "daily": {"opens": 0, "closes": 0}}
      },
      "exceptions": []
    }]
  }
}
