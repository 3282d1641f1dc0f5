{
  "fresh": {"color": 1, "salt": 400, "temp": 25},
  "tanks": [{"name": "Tank A", "capacity": 5000, "flow": 500}],
  "machines": [
    {"name": "Jet 1", "fill_minutes": 5, "empty_minutes": 10},
    {"name": "Jet 2", "fill_minutes": 7, "empty_minutes": 5,
     "draws_from": ["Tank A"], "saves_to": []}
  ],
  "baths": [
    {"name": "White rinse", "machine": "Jet 1", "start": "06:10", "end": "06:30", "liters": 3000,
     "max_color": 5, "max_salt": 600,
     "leaves": {"liters": 3000, "color": 4, "salt": 480, "temp": 35}},
    {"name": "Navy scour", "machine": "Jet 2", "start": "06:31", "end": "07:20", "liters": 3000,
     "max_color": 150, "max_salt": 3000, "heat_to": 90,
     "leaves": {"liters": 2000, "color": 350, "salt": 4000, "temp": 80}}
  ]
}
