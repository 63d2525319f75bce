{
  "name": "Quay Street",
  "email": "lifts@quay-street.example",
  "hours": "07:00-18:00",
  "closed": ["saturday", "sunday"],
  "lift_minutes": 30,
  "rigging_kg": 150,
  "cranes": [
    {
      "name": "TC1",
      "mast": {"x": 0, "y": 0},
      "jib": 40,
      "min_radius": 3,
      "chart": [
        {"radius": 15, "kg": 8000},
        {"radius": 25, "kg": 4500},
        {"radius": 40, "kg": 2500}
      ]
    },
    {
      "name": "TC2",
      "mast": {"x": 60, "y": 0},
      "jib": 35,
      "min_radius": 3,
      "chart": [
        {"radius": 20, "kg": 5000},
        {"radius": 35, "kg": 2000}
      ]
    }
  ],
  "exclusions": [
    {
      "name": "School yard",
      "corners": [{"x": -45, "y": -5}, {"x": -30, "y": -5}, {"x": -30, "y": 5}, {"x": -45, "y": 5}]
    }
  ],
  "places": [
    {"name": "West gate", "at": {"x": 10, "y": -20}},
    {"name": "East gate", "at": {"x": 50, "y": -15}},
    {"name": "Core A", "at": {"x": 10, "y": 15}},
    {"name": "Core B", "at": {"x": 50, "y": 15}},
    {"name": "Stores", "at": {"x": 75, "y": -10}}
  ]
}
