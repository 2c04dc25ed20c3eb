{
  "list_text": "Places:\nLake Umatilla\nJohn Day pool\nGear:\ndip nets", "draft_text": "", "unwritten": [],
  "ledger": {
    "notices": [
      {"issued_at": 1066111590, "lines": ["1. John Day Pool is closed to dip nets on June 14."], "aliases": []},
      {"issued_at": 1066111590, "lines": ["1. Lake Umatilla is open to dip nets until further notice."], "aliases": [{"kind": "place", "filed_as": "John Day Pool", "name": "Lake Umatilla"}]},
      {"issued_at": 1066111590, "lines": ["1. John Day pool is open to dip nets on June 15."], "aliases": [{"kind": "place", "filed_as": "John Day Pool", "name": "Lake Umatilla"}]}
    ],
    "sentences": [
      {
        "source": {"notice": 1, "sentence": 1},
        "effect": "closes",
        "scope": {"places": ["John Day Pool"], "gear": ["dip nets"], "hours": {"stet_version": 2, "from": 1066335840, "until": 1066337280, "pattern": "always"}},
        "exceptions": []
      },
      {
        "source": {"notice": 2, "sentence": 1},
        "effect": "opens",
        "scope": {"places": ["John Day Pool"], "gear": ["dip nets"], "hours": {"stet_version": 2, "from": 1066111590, "until": 5259492000, "pattern": "always"}},
        "exceptions": []
      },
      {
        "source": {"notice": 3, "sentence": 1},
        "effect": "opens",
        "scope": {"places": ["John Day pool"], "gear": ["dip nets"], "hours": {"stet_version": 2, "from": 1066337280, "until": 1066338720, "pattern": "always"}},
        "exceptions": []
      }
    ]
  }
}
