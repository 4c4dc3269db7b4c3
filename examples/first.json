{
  "partners": [
    {"name": "booksy", "script": [{"replies": [{"accept": 50}]}]},
    {"name": "ledgerly", "script": [
      {"replies": ["stall"]},
      {"from_ms": 7000, "replies": [{"accept": 100}]}
    ]}
  ],
  "events": [
    {"partner": "booksy", "invoice": "INV-1", "count": 20, "every_ms": 1000},
    {"partner": "ledgerly", "invoice": "INV-2", "count": 20, "every_ms": 1000}
  ]
}
