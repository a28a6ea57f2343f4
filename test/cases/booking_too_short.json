{
  "ship": {"min_knots": 8, "max_knots": 22, "tonnes_per_day_at_max": 170},
  "from": "Venice",
  "departs": "2027-06-07T17:00:00+02:00",
  "legs": [
    {
      "to": "Split",
      "miles": 216,
      "windows": [
        {
          "opens": "2027-06-08T06:00:00+02:00", "closes": "2027-06-08T08:00:00+02:00",
          "leave_from": "2027-06-08T12:00:00+02:00", "leave_by": "2027-06-08T13:00:00+02:00"
        },
        {
          "opens": "2027-06-09T07:00:00+02:00", "closes": "2027-06-09T09:00:00+02:00",
          "leave_from": "2027-06-09T17:00:00+02:00", "leave_by": "2027-06-09T19:00:00+02:00"
        }
      ],
      "min_stay_minutes": 480
    },
    {
      "to": "Kotor",
      "miles": 140,
      "windows": [{"opens": "2027-06-10T07:00:00+02:00", "closes": "2027-06-10T09:00:00+02:00"}],
      "min_stay_minutes": 0
    }
  ]
}
