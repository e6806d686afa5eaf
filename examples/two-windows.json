{
  "latitude": 40.7,
  "dates": ["2027-12-21"],
  "hours": { "from": "09:00", "to": "15:00" },
  "sample_minutes": 15,
  "required_samples": 12,
  "lot": { "cell_size": 10, "story_height": 3, "max_stories": [[6, 6, 6], [6, 6, 0]] },
  "buildings": [{ "name": "Elm row", "x": [0, 30], "y": [32, 42], "height": 9 }],
  "windows": [
    { "name": "Kitchen", "x": 9, "y": 32, "z": 1.5, "facing": 180 },
    { "name": "Parlor", "x": 22, "y": 32, "z": 4.5, "facing": 180 }
  ]
}
