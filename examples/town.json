{
  "trucks": [{"capacity": 10}, {"capacity": 6}],
  "customers": [
    {"demand": 4, "earliest": 0, "latest": 30},
    {"demand": 6, "earliest": 25, "latest": 40},
    {"demand": 3, "earliest": 0, "latest": 45}
  ],
  "travel": [[0, 10, 20, 30], [11, 0, 5, 25], [21, 6, 0, 20], [31, 26, 12, 0]]
}
