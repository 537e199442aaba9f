{
  "calendar": {
    "year": {"first": "2026-09-07", "last": "2027-06-04"},
    "closed": [
      {"first": "2026-11-26", "last": "2026-11-27"},
      {"first": "2026-12-21", "last": "2027-01-03"},
      {"first": "2027-03-29", "last": "2027-04-02"}
    ],
    "canceled": ["2026-10-13"]
  },
  "billing": {"first_month": "2026-09", "last_month": "2027-06", "due_day": 1},
  "rates": [
    {"minutes": 30, "price": 32.00},
    {"minutes": 45, "price": 46.50},
    {"minutes": 60, "price": 60.00}
  ],
  "older_rate_ends_on": ["shorter_lesson"]
}
