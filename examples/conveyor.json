{
  "sensor": {"width": 640, "height": 480, "exposure_us": 400, "row_delay_us": 40, "frames": 3},
  "lamp": {
    "steady": 0.6,
    "flicker": {"level": 0.4, "period_us": 10000},
    "flashes": [{"level": 1, "start_us": 35000, "duration_us": 2000}]
  },
  "background": 45,
  "parts": [
    {
      "number": 1, "shade": 200, "position": [10, 40], "velocity": [5000, 0],
      "outline": [[0, 0], [50, 0], [50, 330], [130, 330], [130, 390], [0, 390]],
      "holes": [[[15, 20], [35, 20], [35, 140], [15, 140]], [[80, 350], [110, 350], [110, 370], [80, 370]]]
    },
    {
      "number": 2, "shade": 140, "position": [110, 230], "velocity": [5000, 0],
      "outline": [[70, 0], [35, 60.622], [-35, 60.622], [-70, 0], [-35, -60.622], [35, -60.622]],
      "holes": [[[32, 0], [27.7, 16], [16, 27.7], [0, 32], [-16, 27.7], [-27.7, 16],
                 [-32, 0], [-27.7, -16], [-16, -27.7], [0, -32], [16, -27.7], [27.7, -16]]]
    },
    {
      "number": 3, "shade": 250, "position": [450, 240], "spin": 14000,
      "outline": [[10, 10], [22, 170], [-22, 170], [-10, 10], [-170, 22], [-170, -22],
                  [-10, -10], [-22, -170], [22, -170], [10, -10], [170, -22], [170, 22]]
    }
  ]
}
