{
  "fresh": {"color": 1, "salt": 400, "temp": 25},
  "tanks": [{"name": "Tank A", "capacity": 2000}],
  "baths": [
    {"name": "White rinse", "start": "06:00", "end": "06:20", "liters": 3000,
     "max_color": 5, "max_salt": 600,
     "leaves": {"liters": 3000, "color": 4, "salt": 480, "temp": 40}},
    {"name": "Navy scour", "start": "07:00", "end": "07:50", "liters": 2500,
     "max_color": 150, "max_salt": 3000, "heat_to": 90,
     "leaves": {"liters": 1700, "color": 350, "salt": 4000, "temp": 80}}
  ]
}
