{
  "sheds": {
    "north": {
      "key": "change-me-north-key",
      "storage_ends": "2027-05-01T00:00:00Z",
      "interval_seconds": 1800,
      "max_awake_seconds": 120,
      "check_in_cost": 50,
      "cost_per_second": 30,
      "emergency_reserve": 54000
    }
  },
  "callers": {
    "ann": {"key": "change-me-ann-key", "may_be_urgent": true}
  }
}
