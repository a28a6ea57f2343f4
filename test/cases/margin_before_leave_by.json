{
  "ship": {"min_knots": 8, "max_knots": 22, "tonnes_per_day_at_max": 170},
  "from": "Naples",
  "departs": "2027-06-07T18:00:00+02:00",
  "legs": [
    {
      "to": "Messina",
      "miles": 176,
      "windows": [
        {
          "opens": "2027-06-08T05:00:00+02:00", "closes": "2027-06-08T11:00:00+02:00",
          "leave_by": "2027-06-08T18:00:00+02:00"
        }
      ],
      "min_stay_minutes": 480,
      "margin_minutes": 60
    }
  ]
}
