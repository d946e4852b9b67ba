{
  "name": "Harbour View",
  "currency": "USD",
  "amenities": [
    {"name": "beach", "location": "nearby"},
    {"name": "pool", "months": "jun-sep"},
    {"name": "pets", "available": false},
    {"name": "air conditioning"},
    {"name": "air conditioning", "available": false, "rooms": ["Attic Double"]},
    {"name": "balcony", "rooms": ["Family Suite"]},
    {"name": "kitchen", "rooms": ["Family Suite"]}
  ],
  "fees": [
    {"name": "parking", "amount": 25, "per": "night", "months": "jun-aug"},
    {"name": "parking", "amount": 0, "months": "sep-may"},
    {"name": "WiFi", "amount": 0},
    {"name": "resort fee", "amount": 0, "mandatory": true}
  ],
  "rooms": [
    {"name": "Standard King", "sleeps": 2, "beds": [{"kind": "king"}]},
    {"name": "Attic Double", "sleeps": 2, "beds": [{"kind": "double"}]},
    {"name": "Family Suite", "sleeps": 4, "beds": [{"kind": "queen", "count": 2}]}
  ]
}
