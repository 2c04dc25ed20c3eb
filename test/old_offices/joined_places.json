{
  "list_text": "Places:\nThe Dalles Pool, formerly John Day Pool\nGear:\ndip nets", "draft_text": "", "unwritten": [],
  "ledger": {
    "notices": [
      {"issued_at": 1066111590, "lines": ["1. The Dalles Pool is closed to dip nets until further notice."], "aliases": []},
      {"issued_at": 1066111590, "lines": ["1. John Day Pool is open to dip nets until further notice."], "aliases": []},
      {"issued_at": 1066111590, "lines": ["1. The Dalles Pool is closed on June 15."], "aliases": [{"kind": "place", "filed_as": "John Day Pool", "name": "The Dalles Pool"}]}
    ],
    "sentences": [
      {
        "source": {"notice": 1, "sentence": 1},
        "effect": "closes",
        "scope": {"places": ["The Dalles Pool"], "gear": ["dip nets"], "hours": {"stet_version": 2, "from": 1066111590, "until": 5259492000, "pattern": "always"}},
        "exceptions": []
      },
      {
        "source": {"notice": 2, "sentence": 1},
        "effect": "opens",
        "scope": {"places": ["John Day Pool"], "gear": ["dip nets"], "hours": {"stet_version": 2, "from": 1066111590, "until": 5259492000, "pattern": "always"}},
        "exceptions": []
      },
      {
        "source": {"notice": 3, "sentence": 1},
        "effect": "closes",
        "scope": {"places": ["John Day Pool"], "gear": ["dip nets"], "hours": {"stet_version": 2, "from": 1066337280, "until": 1066338720, "pattern": "always"}},
        "exceptions": []
      }
    ]
  }
}
