{
  "ship": {"min_knots": 8, "max_knots": 22, "tonnes_per_day_at_max": 170},
  "from": "Lisbon",
  "departs": "2027-06-10T17:00:00+01:00",
  "legs": [
    {
      "to": "Seville",
      "miles": 290,
      "windows": [
        {"opens": "2027-06-11T08:00:00+02:00", "closes": "2027-06-11T23:00:00+02:00"}
      ],
      "slow_zones": [{"name": "The Guadalquivir", "miles": 48, "max_knots": 9}],
      "tides": [
        {"opens": "2027-06-11T03:35:00+02:00", "closes": "2027-06-11T07:35:00+02:00"},
        {"opens": "2027-06-11T16:00:00+02:00", "closes": "2027-06-11T20:00:00+02:00"}
      ],
      "min_stay_minutes": 600,
      "margin_minutes": 40
    }
  ]
}
