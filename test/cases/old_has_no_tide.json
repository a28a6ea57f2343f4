{
  "ship": {"min_knots": 8, "max_knots": 22, "tonnes_per_day_at_max": 170},
  "from": "Lisbon",
  "departs": "2027-06-05T18:00:00+02:00",
  "legs": [
    {
      "to": "Huelva",
      "miles": 200,
      "windows": [
        {"opens": "2027-06-06T06:00:00+02:00", "closes": "2027-06-06T10:00:00+02:00"}
      ],
      "min_stay_minutes": 720,
      "tides": [
        {"opens": "2027-06-06T06:00:00+02:00", "closes": "2027-06-06T10:00:00+02:00"},
        {"opens": "2027-06-06T17:00:00+02:00", "closes": "2027-06-06T19:30:00+02:00"}
      ]
    },
    {
      "to": "Cadiz",
      "miles": 50,
      "windows": [
        {"opens": "2027-06-07T00:00:00+02:00", "closes": "2027-06-07T08:00:00+02:00"}
      ],
      "min_stay_minutes": 0
    }
  ]
}
