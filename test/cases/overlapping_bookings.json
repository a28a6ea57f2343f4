{
  "ship": {"min_knots": 8, "max_knots": 22, "tonnes_per_day_at_max": 170},
  "from": "Valencia",
  "departs": "2027-06-05T20:00:00+02:00",
  "legs": [
    {
      "to": "Ibiza",
      "miles": 80,
      "windows": [
        {
          "opens": "2027-06-06T06:00:00+02:00", "closes": "2027-06-06T09:00:00+02:00",
          "leave_from": "2027-06-06T23:00:00+02:00"
        },
        {
          "opens": "2027-06-06T08:00:00+02:00", "closes": "2027-06-06T10:00:00+02:00",
          "leave_from": "2027-06-06T16:00:00+02:00", "leave_by": "2027-06-06T18:00:00+02:00"
        }
      ],
      "min_stay_minutes": 420
    },
    {
      "to": "Barcelona",
      "miles": 160,
      "windows": [{"opens": "2027-06-07T06:00:00+02:00", "closes": "2027-06-07T08:00:00+02:00"}],
      "min_stay_minutes": 0
    }
  ]
}
