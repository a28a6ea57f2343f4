{
  "ship": {"min_knots": 8, "max_knots": 22, "tonnes_per_day_at_max": 170},
  "from": "Barcelona",
  "departs": "2027-06-05T18:00:00+02:00",
  "legs": [
    {
      "to": "Palma",
      "miles": 132,
      "windows": [
        {"opens": "2027-06-06T04:00:00+02:00", "closes": "2027-06-06T16:00:00+02:00"}
      ],
      "min_stay_minutes": 480
    },
    {
      "to": "Marseille",
      "miles": 290,
      "windows": [
        {"opens": "2027-06-07T05:00:00+02:00", "closes": "2027-06-07T07:00:00+02:00"}
      ],
      "min_stay_minutes": 0
    }
  ]
}
