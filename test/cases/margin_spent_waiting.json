{
  "ship": {"min_knots": 8, "max_knots": 22, "tonnes_per_day_at_max": 170},
  "from": "Nice",
  "departs": "2027-06-12T20:00:00+02:00",
  "legs": [
    {
      "to": "Savona",
      "miles": 70,
      "windows": [
        {
          "opens": "2027-06-13T07:00:00+02:00", "closes": "2027-06-13T07:00:00+02:00",
          "leave_from": "2027-06-13T17:00:00+02:00"
        }
      ],
      "min_stay_minutes": 360,
      "margin_minutes": 120
    },
    {
      "to": "Ajaccio",
      "miles": 150,
      "windows": [
        {"opens": "2027-06-14T07:00:00+02:00", "closes": "2027-06-14T08:00:00+02:00"}
      ],
      "min_stay_minutes": 300,
      "margin_minutes": 0
    }
  ]
}
