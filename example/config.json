{
  "internal": ["corp.example", "198.51.100.0/24"],
  "lists": [
    {"name": "blocked", "file": "blocked.txt", "says": "malicious", "trust": 1000}
  ],
  "services": [
    {
      "name": "thorough",
      "url": "http://127.0.0.1:8471/thorough",
      "trust": 200,
      "delay_seconds": 2,
      "quota": {"calls": 4, "per_seconds": 60, "reserved_for_urgent": 1}
    },
    {
      "name": "quick",
      "url": "http://127.0.0.1:8471/quick",
      "kinds": ["address", "domain"],
      "trust": 60,
      "delay_seconds": 0.1,
      "quota": {"calls": 100, "per_seconds": 86400}
    }
  ]
}
