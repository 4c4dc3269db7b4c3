{
  "policy": {"takeover_ms": 3000},
  "partners": [
    {"name": "booksy", "script": [{"replies": [{"accept": 50}]}]},
    {"name": "taxbot", "script": [{"replies": [{"accept": 50}]}]}
  ],
  "events": [
    {"partner": "booksy", "invoice": "INV-1001", "count": 360, "every_ms": 1000},
    {"partner": "taxbot", "invoice": "INV-2001", "count": 360, "every_ms": 1000}
  ],
  "crashes": [{"node": "fast-1", "at_ms": 10500, "for_ms": 300000}]
}
