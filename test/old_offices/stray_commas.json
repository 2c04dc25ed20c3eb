{
  "list_text": "", "draft_text": "", "unwritten": [],
  "ledger": {
    "notices": [
      {"issued_at": 1066111590, "lines": ["1. Zone 6 is open to gillnets from June 14 through July 31, except Spring Creek Sanctuary, Saturdays, and Sundays."], "aliases": []}
    ],
    "sentences": [
      {
        "source": {"notice": 1, "sentence": 1},
        "effect": "opens",
        "scope": {"places": ["Bonneville Pool", "Spring Creek Sanctuary", "The Dalles Pool", "John Day Pool"], "gear": ["set gillnets", "drift gillnets"], "hours": {"stet_version": 2, "from": 1066335840, "until": 1066404960, "pattern": "always"}},
        "exceptions": [{"places": ["Spring Creek Sanctuary"], "gear": ["set gillnets", "drift gillnets"], "hours": {"stet_version": 2, "from": 0, "until": 5259492000, "pattern": {"only": [{"opens": 7200, "closes": 0}]}}}]
      }
    ]
  }
}
