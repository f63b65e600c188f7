{
  "start": {
    "position": {"x": 7000, "y": 0, "z": 0},
    "velocity": {"x": 0, "y": 4.8, "z": 6.0}
  },
  "duration": 21600,
  "slices": 24,
  "gravity": {"mu": 398600.4418, "step": 30},
  "tolerance": {"position": 1e-6, "velocity": 1e-9}
}
