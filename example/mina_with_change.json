{
  "weekday": "tuesday",
  "minutes": 45,
  "older_rates": [
    {"minutes": 30, "price": 28.00},
    {"minutes": 45, "price": 40.25}
  ],
  "payments": [
    {"date": "2026-09-01", "amount": 144.90},
    {"date": "2026-10-01", "amount": 144.90},
    {"date": "2026-11-02", "amount": 144.90},
    {"date": "2026-12-01", "amount": 144.90},
    {"date": "2027-01-04", "amount": 144.90}
  ],
  "changes": [
    {"from": "2027-03-01", "minutes": 30, "agreed_on": "2027-01-05"}
  ]
}
