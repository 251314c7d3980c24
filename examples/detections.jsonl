{"frame": 0, "box": [19, 40, 227, 430], "position": [59, 40]}
{"frame": 0, "box": [88, 170, 226, 290], "position": [160, 230]}
{"frame": 0, "box": [284, 91, 483, 386], "position": [450, 240], "angle": 135}
{"frame": 1, "box": [115, 40, 323, 430], "position": [155, 41]}
{"frame": 1, "box": [184, 170, 322, 290], "position": [253, 230]}
{"frame": 1, "box": [284, 92, 481, 387], "position": [450, 240], "angle": 45}
{"frame": 2, "box": [211, 40, 419, 430], "position": [251, 40]}
{"frame": 2, "box": [284, 93, 481, 388], "position": [450, 240], "angle": 315}
{"frame": 2, "box": [520, 400, 560, 440]}
