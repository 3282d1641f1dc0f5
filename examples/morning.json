{
  "fresh": {"color": 1, "salt": 400, "temp": 25},
  "tanks": [
    {"name": "Tank A", "capacity": 3000},
    {"name": "Tank B", "capacity": 2000}
  ],
  "baths": [
    {"name": "White hot wash", "start": "06:00", "end": "06:25", "liters": 3000,
     "max_color": 40, "max_salt": 2000, "heat_to": 80,
     "leaves": {"liters": 2000, "color": 80, "salt": 1700, "temp": 75}},
    {"name": "White last rinse", "start": "06:30", "end": "06:45", "liters": 3000,
     "max_color": 5, "max_salt": 600,
     "leaves": {"liters": 2950, "color": 4, "salt": 480, "temp": 32}},
    {"name": "Sky blue dye", "start": "07:00", "end": "08:40", "liters": 2400,
     "max_color": 3, "max_salt": 1200, "heat_to": 40,
     "leaves": {"liters": 2350, "color": 900, "salt": 30000, "temp": 58}},
    {"name": "Navy scour", "start": "07:30", "end": "08:20", "liters": 3000,
     "max_color": 150, "max_salt": 3000, "heat_to": 90,
     "leaves": {"liters": 2000, "color": 350, "salt": 4000, "temp": 80}}
  ]
}
