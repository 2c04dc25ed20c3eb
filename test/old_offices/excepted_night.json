{
  "list_text": "", "draft_text": "", "unwritten": [],
  "ledger": {
    "notices": [{"issued_at": 1066330620, "lines": ["1. Zone 6 is open to gillnets nightly from 8 pm to 4 am on June 15, except Spring Creek Sanctuary on June 15."]}],
    "sentences": [{
      "source": {"notice": 1, "sentence": 1},
      "effect": "opens",
      "scope": {
        "places": ["Bonneville Pool", "Spring Creek Sanctuary", "The Dalles Pool", "John Day Pool"],
        "gear": ["set gillnets", "drift gillnets"],
        "hours": {"from": 1066338480, "until": 1066338960, "daily": {"opens": 0, "closes": 0}}
      },
      "exceptions": [{
        "places": ["Spring Creek Sanctuary"],
        "gear": ["set gillnets", "drift gillnets"],
        "hours": {"from": 1066337280, "until": 1066338720, "daily": {"opens": 0, "closes": 0}}
      }]
    }]
  }
}
