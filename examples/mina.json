{
  "tester": "Mina",
  "from": "2027-03-01",
  "through": "2027-03-17",
  "policy": {
    "week": {
      "monday": {"target": 480, "core": ["10:00-12:00", "14:00-16:00"]},
      "tuesday": {"target": 480, "core": ["10:00-12:00", "14:00-16:00"]},
      "wednesday": {"target": 480, "core": ["10:00-12:00", "14:00-16:00"]},
      "thursday": {"target": 480, "core": ["10:00-12:00", "14:00-16:00"]},
      "friday": {"target": 480, "core": ["10:00-12:00", "14:00-16:00"]}
    },
    "outer_hours": "07:00-20:00",
    "crunch_outer_hours": "07:00-24:00",
    "carryover_cap": 600,
    "crunch_lasts_days": 30
  },
  "opening": {
    "ordinary": 540,
    "lots": [{"earned": "2027-02-03", "expires": "2027-03-05", "minutes": 45}]
  },
  "crunch_dates": ["2027-03-08", "2027-03-09", "2027-03-10", "2027-03-11", "2027-03-13", "2027-03-22"],
  "days": {
    "2027-03-01": {"worked": ["09:00-12:30", "13:00-17:30"]},
    "2027-03-02": {"worked": ["08:30-12:30", "13:00-18:00"]},
    "2027-03-03": {"worked": ["09:00-12:30", "13:00-17:30"]},
    "2027-03-04": {"worked": ["10:40-12:30", "13:00-20:30"]},
    "2027-03-05": {"worked": ["09:00-12:30", "13:00-17:30"]},
    "2027-03-08": {"worked": ["09:00-12:30", "13:00-21:30"]},
    "2027-03-09": {"worked": ["09:00-12:30", "13:00-23:00"]},
    "2027-03-10": {"worked": ["09:00-12:30", "13:00-22:00"]},
    "2027-03-11": {"worked": ["09:00-12:30", "13:00-24:00"]},
    "2027-03-12": {"worked": ["09:00-12:30", "13:00-17:30"]},
    "2027-03-13": {"worked": ["10:00-16:00"]},
    "2027-03-15": {"day_off": true},
    "2027-03-16": {"worked": ["08:00-12:30"], "off": ["13:00-17:30"]},
    "2027-03-17": {"worked": ["09:00-12:30", "13:00-17:30"], "paid": 120},
    "2027-03-19": {"duty": {"target": 0}}
  }
}
