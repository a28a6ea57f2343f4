{
  "ship": {"min_knots": 8, "max_knots": 22, "tonnes_per_day_at_max": 170},
  "from": "Southampton",
  "departs": "2027-05-01T17:00:00+01:00",
  "legs": [
    {
      "to": "Vigo",
      "miles": 660,
      "slow_zones": [{"name": "The Solent", "miles": 24, "max_knots": 12}],
      "windows": [{"opens": "2027-05-03T05:00:00+02:00", "closes": "2027-05-03T12:00:00+02:00"}],
      "min_stay_minutes": 480
    },
    {
      "to": "Lisbon",
      "miles": 245,
      "slow_zones": [{"name": "The Tagus", "miles": 12, "max_knots": 10}],
      "windows": [{"opens": "2027-05-04T07:00:00+01:00", "closes": "2027-05-04T15:00:00+01:00"}],
      "min_stay_minutes": 540
    },
    {
      "to": "Seville",
      "miles": 285,
      "slow_zones": [{"name": "The Guadalquivir", "miles": 48, "max_knots": 9}],
      "windows": [{"opens": "2027-05-05T12:00:00+02:00", "closes": "2027-05-05T22:00:00+02:00"}],
      "tides": [
        {"opens": "2027-05-05T17:30:00+02:00", "closes": "2027-05-05T20:30:00+02:00"},
        {"opens": "2027-05-06T05:55:00+02:00", "closes": "2027-05-06T08:55:00+02:00"},
        {"opens": "2027-05-06T18:20:00+02:00", "closes": "2027-05-06T21:20:00+02:00"}
      ],
      "min_stay_minutes": 1200
    },
    {
      "to": "Funchal",
      "miles": 620,
      "slow_zones": [{"name": "The Guadalquivir", "miles": 48, "max_knots": 9}],
      "windows": [{"opens": "2027-05-08T07:00:00+01:00", "closes": "2027-05-08T11:00:00+01:00"}],
      "min_stay_minutes": 0
    }
  ]
}
