#!/usr/bin/env python3
"""A solver that guesses until it's stopped, and leaves all the checking to the portfolio."""
import json
import random
import sys

instance = json.load(sys.stdin)
numbers = list(range(1, len(instance["customers"]) + 1))
while True:
    random.shuffle(numbers)
    routes = [[] for _ in instance["trucks"]]
    for number in numbers:
        random.choice(routes).append(number)
    print(json.dumps({"routes": routes}), flush=True)
