{
  "policy": {"fast_workers": 1, "fast_senders": 2, "slow_timeout_ms": 4000},
  "partners": [
    {"name": "booksy", "script": [{"replies": [{"accept": 40}, {"accept": 70}]}]},
    {"name": "taxbot", "script": [{"replies": [{"accept": 300}]}]},
    {"name": "ledgerly", "script": [
      {"replies": [{"accept": 80}]},
      {"from_ms": 3000, "replies": ["stall"]},
      {"from_ms": 14000, "replies": [{"accept": 90}, {"refuse": 30}]},
      {"from_ms": 20000, "replies": [{"accept": 90}]}
    ]}
  ],
  "events": [
    {"partner": "booksy", "invoice": "INV-1001", "count": 200, "every_ms": 200},
    {"partner": "taxbot", "invoice": "INV-2001", "count": 80, "every_ms": 500},
    {"partner": "ledgerly", "invoice": "INV-3001", "count": 40, "every_ms": 1000}
  ],
  "losses": [{"message": "handover", "partner": "ledgerly", "count": 2}],
  "crashes": [{"node": "slow-1", "at_ms": 12000, "for_ms": 1500}]
}
