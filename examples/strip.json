{
  "latitude": 30,
  "dates": ["2027-02-01", "2027-06-21"],
  "lot": {
    "cell_size": 4,
    "story_height": 3,
    "max_stories": [[30, 30, 30, 30, 30, 30, 30, 30, 30, 30]]
  },
  "windows": [
    { "name": "A", "x": 3.5, "y": 17, "z": 4.5, "facing": 180, "required_samples": 45 },
    { "name": "B", "x": 20.5, "y": 17, "z": 1.5, "facing": 180, "required_samples": 46 },
    { "name": "C", "x": 5.5, "y": 17, "z": 4.5, "facing": 180, "required_samples": 50 }
  ]
}
