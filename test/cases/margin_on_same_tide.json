{
  "ship": {"min_knots": 8, "max_knots": 22, "tonnes_per_day_at_max": 170},
  "from": "Barcelona",
  "departs": "2027-06-05T18:00:00+02:00",
  "legs": [
    {
      "to": "Palma",
      "miles": 132,
      "windows": [
        {"opens": "2027-06-06T07:00:00+02:00", "closes": "2027-06-06T21:00:00+02:00"}
      ],
      "min_stay_minutes": 480,
      "margin_minutes": 60,
      "tides": [
        {"opens": "2027-06-06T05:00:00+02:00", "closes": "2027-06-06T09:00:00+02:00"},
        {"opens": "2027-06-06T17:25:00+02:00", "closes": "2027-06-06T21:25:00+02:00"},
        {"opens": "2027-06-07T05:50:00+02:00", "closes": "2027-06-07T09:50:00+02:00"}
      ]
    },
    {
      "to": "Barcelona",
      "miles": 132,
      "windows": [
        {"opens": "2027-06-07T07:00:00+02:00", "closes": "2027-06-07T09:00:00+02:00"}
      ],
      "min_stay_minutes": 0
    }
  ]
}
