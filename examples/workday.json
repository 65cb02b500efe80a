{
  "trucks": [
    {"capacity": 10, "shift_end": 66, "max_duration": 60},
    {"capacity": 6, "shift_start": 15},
    {"capacity": 6}
  ],
  "customers": [
    {"demand": 4, "earliest": 0, "latest": 30, "unloading": 2},
    {"demand": 6, "earliest": 25, "latest": 40, "unloading": 20},
    {"demand": 3, "earliest": 0, "latest": 45, "unloading": 10}
  ],
  "travel": [[0, 10, 20, 30], [11, 0, 5, 25], [21, 6, 0, 20], [31, 26, 12, 0]]
}
