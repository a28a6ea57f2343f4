{
  "ship": {"min_knots": 8, "max_knots": 22, "tonnes_per_day_at_max": 170},
  "from": "Brunsbuttel",
  "departs": "2027-06-05T06:00:00+02:00",
  "legs": [
    {
      "to": "Kiel",
      "miles": 53,
      "windows": [
        {"opens": "2027-06-05T13:00:00+02:00", "closes": "2027-06-05T17:00:00+02:00"}
      ],
      "min_stay_minutes": 240,
      "slow_zones": [
        {"name": "The Kiel Canal", "miles": 53, "max_knots": 6.5}
      ]
    },
    {
      "to": "Copenhagen",
      "miles": 160,
      "windows": [
        {"opens": "2027-06-06T07:00:00+02:00", "closes": "2027-06-06T09:00:00+02:00"}
      ],
      "min_stay_minutes": 0
    }
  ]
}
