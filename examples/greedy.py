#!/usr/bin/env python3
"""A solver that fills each truck in turn, in order of closing time. It never checks the windows."""
import json
import sys

instance = json.load(sys.stdin)
waiting = sorted(enumerate(instance["customers"], 1), key=lambda entry: entry[1]["latest"])
routes = []
for truck in instance["trucks"]:
    route, room = [], truck["capacity"]
    while waiting and waiting[0][1]["demand"] <= room:
        number, customer = waiting.pop(0)
        route.append(number)
        room -= customer["demand"]
    routes.append(route)

print(json.dumps({"routes": routes}))
