{
  "name": "Alder Inn",
  "currency": "USD",
  "amenities": [{"name": "pool", "months": "may-sep"}],
  "fees": [{"name": "parking", "amount": 25, "per": "night"}]
}
