{
  "steps": [
    {
      "version": 2,
      "about": "split names",
      "changes": [
        {"op": "rename", "file": "people.jsonl", "field": "mail", "to": "email"},
        {"op": "split", "file": "people.jsonl", "field": "name", "separator": " ", "into": ["given", "family"]}
      ]
    },
    {
      "version": 3,
      "about": "forget fax numbers",
      "keys": {"people.jsonl": "id"},
      "changes": [
        {"op": "drop", "file": "people.jsonl", "field": "fax"},
        {"op": "default", "file": "people.jsonl", "field": "language", "value": "en"}
      ]
    },
    {
      "version": 4,
      "about": "keep contacts apart",
      "changes": [
        {"op": "move", "file": "people.jsonl", "fields": ["email"], "key": "id", "to_file": "contacts.jsonl", "to_key": "person"},
        {"op": "add", "file": "contacts.jsonl", "field": "verified", "value": false}
      ]
    }
  ]
}
