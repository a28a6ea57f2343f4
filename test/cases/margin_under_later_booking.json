{
  "ship": {"min_knots": 8, "max_knots": 22, "tonnes_per_day_at_max": 170},
  "from": "Dubrovnik",
  "departs": "2027-06-08T18:00:00+02:00",
  "legs": [
    {
      "to": "Split",
      "miles": 110,
      "windows": [
        {"opens": "2027-06-09T05:00:00+02:00", "closes": "2027-06-09T08:00:00+02:00"},
        {"opens": "2027-06-09T10:00:00+02:00", "closes": "2027-06-09T12:00:00+02:00"}
      ],
      "min_stay_minutes": 480,
      "margin_minutes": 30
    }
  ]
}
