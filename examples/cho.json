{
  "tester": "Cho",
  "from": "2027-03-17",
  "through": "2027-03-17",
  "policy": {
    "week": {
      "monday": {"target": 480, "core": ["10:00-12:00", "14:00-16:00"]},
      "tuesday": {"target": 480, "core": ["10:00-12:00", "14:00-16:00"]},
      "wednesday": {"target": 480, "core": ["10:00-12:00", "14:00-16:00"]},
      "thursday": {"target": 480, "core": ["10:00-12:00", "14:00-16:00"]},
      "friday": {"target": 480, "core": ["10:00-12:00", "14:00-16:00"]}
    },
    "outer_hours": "07:00-20:00",
    "crunch_outer_hours": "07:00-24:00",
    "carryover_cap": 600,
    "crunch_lasts_days": 30
  },
  "opening": {
    "as_of": "2027-03-16",
    "ordinary": 600,
    "lots": [
      {"earned": "2027-03-10", "expires": "2027-04-09", "minutes": 80},
      {"earned": "2027-03-11", "expires": "2027-04-10", "minutes": 390},
      {"earned": "2027-03-13", "expires": "2027-04-12", "minutes": 360}
    ]
  },
  "crunch_dates": ["2027-03-22"],
  "days": {
    "2027-03-17": {"worked": ["09:00-12:30", "13:00-17:30"]},
    "2027-03-19": {"duty": {"target": 0}}
  }
}
