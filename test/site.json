{
  "name": "Test",
  "email": "lifts@site.example",
  "hours": "07:00-18:00",
  "lift_minutes": 30,
  "rigging_kg": 150,
  "cranes": [
    {"name": "TC1", "mast": {"x": 0, "y": 0}, "jib": 40, "chart": [{"radius": 40, "kg": 2500}]}
  ]
}
