{
  "ship": {"min_knots": 8, "max_knots": 22, "tonnes_per_day_at_max": 170},
  "from": "Barcelona",
  "departs": "2027-06-05T18:00:00+02:00",
  "legs": [
    {
      "to": "Palma",
      "miles": 132,
      "windows": [
        {
          "opens": "2027-06-06T07:00:00+02:00", "closes": "2027-06-06T09:00:00+02:00",
          "leave_from": "2027-06-06T18:00:00+02:00", "leave_by": "2027-06-06T20:00:00+02:00"
        }
      ],
      "min_stay_minutes": 480,
      "margin_minutes": 30
    },
    {
      "to": "Marseille",
      "miles": 290,
      "windows": [
        {
          "opens": "2027-06-07T08:00:00+02:00", "closes": "2027-06-07T12:00:00+02:00",
          "leave_from": "2027-06-07T17:00:00+02:00", "leave_by": "2027-06-07T21:00:00+02:00"
        }
      ],
      "min_stay_minutes": 420,
      "margin_minutes": 45
    },
    {
      "to": "Genoa",
      "miles": 200,
      "windows": [
        {
          "opens": "2027-06-08T07:00:00+02:00", "closes": "2027-06-08T09:00:00+02:00",
          "leave_from": "2027-06-08T17:00:00+02:00"
        }
      ],
      "min_stay_minutes": 360,
      "margin_minutes": 20
    }
  ]
}
