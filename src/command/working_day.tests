// Departures, unloading, shifts and `max_duration`, in the answer and in a rejection.
import server/scenarios
import /src/samples { costs_92, costs_97, trips_92 }
import ./helpers { expect_plan, expect_rejection, run_day, run_on, with_tool }

with scenarios

test "the answer says when each truck leaves and returns" {
  with_tool(() => {
    result = run_on([costs_97, costs_92])
    expect result.exit_code == 0 and result.stderr == "only: 2 verified, 0 rejected, finished\n"
    expect_plan(result, 92, trips_92)
  })
}

test "unloading can rule out the cheapest routes, and isn't part of the cost" {
  with_tool(() => {
    result = run_day(
      `[{"capacity": 10}, {"capacity": 6}]`,
      [(`"latest": 40`, `"latest": 40, "unloading": 1`)],
      [costs_92, costs_97],
    )
    expect result.exit_code == 0
    expect result.stderr.contains("customer 3 is reached at 46, and closes at 45")
    trips = `[{"load":10,"leaves":0,"returns":47,"stops":[`
      + `{"customer":1,"arrival":10,"leaves":10},{"customer":2,"arrival":25,"leaves":26}]},`
      + `{"load":3,"leaves":0,"returns":61,"stops":[{"customer":3,"arrival":30,"leaves":30}]}]`
    expect_plan(result, 97, trips)
  })
}

test "the answer has a late departure, a truck that stays home and times beyond the usual range" {
  with_tool(() => {
    result = run_day(
      `[{"capacity": 10, "shift_end": 66, "max_duration": 60},`
        + `{"capacity": 6, "shift_start": 500, "shift_end": 500, "max_duration": 0},`
        + `{"capacity": 6, "shift_start": 15, "shift_end": null, "max_duration": null}]`,
      [
        (`"latest": 30`, `"latest": 30, "unloading": 2`),
        (`"latest": 40`, `"latest": 40, "unloading": 20`),
        (`"latest": 45`, `"latest": 45, "unloading": 4294967295`),
      ],
      [`{"routes": [[1, 2], [], [3]]}`],
    )
    expect result.exit_code == 0 and result.stderr == "only: 1 verified, 0 rejected, finished\n"
    trips = `[{"load":10,"leaves":6,"returns":66,"stops":[`
      + `{"customer":1,"arrival":16,"leaves":18},{"customer":2,"arrival":25,"leaves":45}]},`
      + `{"load":0,"leaves":null,"returns":null,"stops":[]},`
      + `{"load":3,"leaves":15,"returns":4294967371,"stops":[`
      + `{"customer":3,"arrival":45,"leaves":4294967340}]}]`
    expect_plan(result, 97, trips)
  })
}

test "a late return is reported ahead of a long day" {
  with_tool(() => {
    trucks = `[{"capacity": 10, "shift_end": 75, "max_duration": 70}, {"capacity": 6}]`
    result = run_day(trucks, [], [costs_92])
    expect_rejection(result, "truck 1 is back at 76, and its shift ends at 75")
  })
}

test "a long day is reported with the shortest that the windows allow" {
  with_tool(() => {
    trucks = `[{"capacity": 10, "max_duration": 40}, {"capacity": 6}]`
    result = run_day(trucks, [(`"latest": 30`, `"latest": 12`)], [costs_97])
    expect_rejection(result, "truck 1 is out for at least 44, and may be out for 40")
  })
}

test "unloading counts toward a truck's day" {
  with_tool(() => {
    trucks = `[{"capacity": 10}, {"capacity": 6, "max_duration": 25}]`
    result = run_day(trucks, [(`"latest": 30`, `"latest": 30, "unloading": 5`)], [costs_92])
    expect_rejection(result, "truck 2 is out for at least 26, and may be out for 25")
  })
}

test "a late customer is reported for a truck that leaves as its shift starts" {
  with_tool(() => {
    trucks = `[{"capacity": 10}, {"capacity": 6, "shift_start": 21, "shift_end": 30}]`
    result = run_day(trucks, [], [costs_92])
    expect_rejection(result, "customer 1 is reached at 31, and closes at 30")
  })
}
