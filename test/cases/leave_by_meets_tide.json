{
  "ship": {"min_knots": 8, "max_knots": 22, "tonnes_per_day_at_max": 170},
  "from": "Lisbon",
  "departs": "2027-05-04T20:00:00+01:00",
  "legs": [
    {
      "to": "Seville",
      "miles": 285,
      "slow_zones": [{"name": "The Guadalquivir", "miles": 48, "max_knots": 9}],
      "tides": [
        {"opens": "2027-05-05T17:30:00+02:00", "closes": "2027-05-05T20:30:00+02:00"},
        {"opens": "2027-05-06T05:55:00+02:00", "closes": "2027-05-06T08:55:00+02:00"},
        {"opens": "2027-05-06T18:20:00+02:00", "closes": "2027-05-06T21:20:00+02:00"}
      ],
      "windows": [
        {
          "opens": "2027-05-05T12:00:00+02:00", "closes": "2027-05-05T22:00:00+02:00",
          "leave_from": "2027-05-06T14:00:00+02:00", "leave_by": "2027-05-06T18:20:00+02:00"
        }
      ],
      "min_stay_minutes": 600
    },
    {
      "to": "Cadiz",
      "miles": 70,
      "slow_zones": [{"name": "The Guadalquivir", "miles": 48, "max_knots": 9}],
      "tides": [{"opens": "2027-05-07T01:00:00+02:00", "closes": "2027-05-07T04:00:00+02:00"}],
      "windows": [
        {
          "opens": "2027-05-07T02:00:00+02:00", "closes": "2027-05-07T08:00:00+02:00",
          "leave_from": "2027-05-07T12:00:00+02:00"
        }
      ],
      "min_stay_minutes": 120
    }
  ]
}
