{
  "ship": {"min_knots": 8, "max_knots": 22, "tonnes_per_day_at_max": 170},
  "from": "Funchal",
  "departs": "2027-10-28T17:00:00+01:00",
  "legs": [
    {
      "to": "Lisbon",
      "miles": 530,
      "windows": [
        {
          "opens": "2027-10-30T08:00:00+01:00", "closes": "2027-10-30T10:00:00+01:00",
          "leave_from": "2027-10-31T16:00:00Z"
        }
      ],
      "min_stay_minutes": 600
    },
    {
      "to": "Vigo",
      "miles": 245,
      "windows": [{"opens": "2027-11-01T08:00:00+01:00", "closes": "2027-11-01T10:00:00+01:00"}],
      "min_stay_minutes": 300
    }
  ]
}
