{
  "latitude": 40.7,
  "grid_bearing": 10,
  "dates": ["2027-03-20", "2027-12-21"],
  "hours": { "from": "08:00", "to": "16:00" },
  "sample_minutes": 15,
  "required_samples": 28,
  "lot": {
    "cell_size": 5,
    "story_height": 3,
    "max_stories": [
      [10, 10, 10, 10, 10, 10, 10, 10],
      [10, 10, 10, 10, 10, 10, 10, 10],
      [10, 10, 10, 10, 10, 10, 10, 10],
      [10, 10, 10, 10, 10, 10,  0,  0],
      [ 6,  6,  6,  6,  6,  6,  0,  0]
    ],
    "min_stories": [
      [0, 0, 0, 0, 0, 0, 0, 0],
      [0, 0, 0, 0, 0, 0, 0, 0],
      [0, 0, 0, 0, 0, 0, 0, 0],
      [0, 0, 0, 0, 0, 0, 0, 0],
      [3, 3, 3, 3, 3, 3, 0, 0]
    ]
  },
  "buildings": [
    { "name": "Elm Street row", "x": [-5, 45], "y": [39, 49], "height": 9 },
    { "name": "Nursery school", "x": [-20, -8], "y": [5, 25], "height": 5 },
    { "name": "Oak Court", "x": [48, 62], "y": [0, 28], "height": 15 },
    { "name": "Office tower", "x": [22, 42], "y": [-34, -14], "height": 42 }
  ],
  "windows": [
    { "name": "2 Elm kitchen", "x": 4, "y": 39, "z": 1.5, "facing": 180 },
    { "name": "4 Elm parlor", "x": 19, "y": 39, "z": 1.5, "facing": 180 },
    { "name": "4 Elm bedroom", "x": 19, "y": 39, "z": 7.5, "facing": 180 },
    { "name": "6 Elm parlor", "x": 34, "y": 39, "z": 1.5, "facing": 180 },
    { "name": "Nursery", "x": -8, "y": 16, "z": 1.2, "facing": 90, "required_samples": 16 },
    { "name": "Oak Court 1A", "x": 48, "y": 7, "z": 1.5, "facing": 270 }
  ]
}
