{
  "list_text": "", "draft_text": "", "unwritten": [],
  "ledger": {
    "notices": [{"issued_at": 1066111330, "lines": ["1. Klickitat River is open to dip nets nightly from 8 pm to 4 am, from June 14 until further notice, except daily from 1 am to 2 am."]}],
    "sentences": [{
      "source": {"notice": 1, "sentence": 1},
      "effect": "opens",
      "scope": {
        "places": ["Klickitat River"],
        "gear": ["dip nets"],
        "hours": {"from": 1066337040, "until": 5259492000, "daily": {"opens": 1200, "closes": 240}}
      },
      "exceptions": [{
        "places": ["Klickitat River"],
        "gear": ["dip nets"],
        "hours": {"from": 60, "until": 5259492000, "daily": {"opens": 60, "closes": 120}}
      }]
    }]
  }
}
