{
  "time_zone": "America/New_York",
  "start": "2027-01-10 08:00",
  "rules": {
    "uses": [
      {"kinds": ["oven", "warmer", "dish set"], "status": "meat", "foods": ["meat"]},
      {"kinds": ["oven", "warmer", "dish set"], "status": "dairy", "foods": ["dairy"]},
      {"kinds": ["oven", "warmer"], "status": "neutral", "foods": ["neutral"]}
    ],
    "procedures": [
      {"name": "Burn out", "kinds": ["oven", "warmer"], "from": "meat", "to": "neutral",
       "wait_before": "24h", "work": "2h", "wait_after": "1h", "batch": 2},
      {"name": "Seal for dairy", "kinds": ["oven", "warmer"], "from": "neutral", "to": "dairy",
       "work": "15m", "batch": 4}
    ],
    "no_work": [
      {"day": "saturday", "from_eve": "14:00", "until": "18:00"},
      {"day": "2027-04-22", "from_eve": "12:00", "until": "20:30"}
    ]
  },
  "supervisors": [
    {"name": "Rabbi Levi", "available": [{"from": "2027-01-15 08:00", "until": "2027-01-15 16:00"}]}
  ],
  "owned": [
    {"name": "Convection oven", "kind": "oven", "status": "meat", "quantity": 3},
    {"name": "Hot box", "kind": "warmer", "status": "meat", "quantity": 4},
    {"name": "Gold china", "kind": "dish set", "status": "meat", "quantity": 400},
    {"name": "Blue china", "kind": "dish set", "status": "dairy", "quantity": 150}
  ],
  "rentals": [
    {"name": "Acme china", "kind": "dish set", "status": "meat", "quantity": 100,
     "from": "2027-01-11 08:00", "until": "2027-01-14 18:00"}
  ],
  "events": [
    {"name": "Katz wedding", "priority": 1, "from": "2027-01-12 12:00", "until": "2027-01-13 10:00",
     "needs": [{"kind": "oven", "food": "meat", "quantity": 2},
               {"kind": "warmer", "food": "meat", "quantity": 3},
               {"kind": "dish set", "food": "meat", "quantity": 300}]},
    {"name": "Roth wedding", "priority": 2, "from": "2027-01-13 09:00", "until": "2027-01-14 09:00",
     "needs": [{"kind": "oven", "food": "meat", "quantity": 1},
               {"kind": "dish set", "food": "meat", "quantity": 220}]},
    {"name": "Stern brunch", "priority": 3, "from": "2027-01-17 07:00", "until": "2027-01-17 16:00",
     "needs": [{"kind": "oven", "food": "dairy", "quantity": 1},
               {"kind": "warmer", "food": "dairy", "quantity": 1},
               {"kind": "dish set", "food": "dairy", "quantity": 120}]}
  ]
}
