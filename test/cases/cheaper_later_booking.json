{
  "ship": {"min_knots": 8, "max_knots": 22, "tonnes_per_day_at_max": 170},
  "from": "Marseille",
  "departs": "2027-06-07T18:00:00+02:00",
  "legs": [
    {
      "to": "Genoa",
      "miles": 200,
      "windows": [
        {"opens": "2027-06-08T07:00:00+02:00", "closes": "2027-06-08T09:00:00+02:00"},
        {"opens": "2027-06-10T07:00:00+02:00", "closes": "2027-06-10T09:00:00+02:00"}
      ],
      "min_stay_minutes": 360
    }
  ]
}
