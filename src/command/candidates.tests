// What a solver's line may hold, and the reason that's given if it's rejected.
import server/scenarios
import /src/samples { trips_92 }
import ./helpers { expect_plan, expect_rejection, run_on, with_tool }

with scenarios

test "NaN and the infinities are allowed in a candidate's ignored fields" {
  with_tool(() => {
    lines: List<Str> = each(
      [`{"routes":[[2,3],[1]],"gap":Infinity,"bound":-Infinity}`],
      [
        `{"routes":[[1,2],[3]]}`,
        `{"stats": {"gaps": [1.5, NaN]}, "note": "a \"NaN\" // here", "routes": [[2, 3], [1]]}`,
      ],
    )
    result = run_on(lines)
    expect result.stderr == "only: {lines.size} verified, 0 rejected, finished\n"
    expect result.exit_code == 0
    expect_plan(result, 92, trips_92)
  })
}

test "a candidate with an infinity in an ignored field is still verified" {
  with_tool(() => {
    result = run_on([`{"routes":[[1,2,3]],"cost":-Infinity}`])
    expect result.exit_code == 1 and result.stdout == ""
    expect result.stderr.contains("truck 1 carries 13, and holds 10")
  })
}

test "NaN or an infinity is rejected in the routes, if misspelled, or on a line that's cut short" {
  with_tool(() => {
    lines: List<Str> = each(
      [`{"routes":[[2,3],[1,NaN]]}`, `{"routes":[[2,3],[1],Infinity]}`, `{"routes":NaN}`],
      [`{"routes":[[2,3],[1]],"gap":Infinity`, `{"routes":[[2,3],[1]],"gap":inf}`],
    )
    result = run_on(lines)
    expect result.exit_code == 1 and result.stdout == ""
    expect result.stderr.contains("only: 0 verified, {lines.size} rejected")
  })
}

test "a candidate's null is reported as just that" {
  with_tool(() => {
    (line, reason) = each(
      (`{"routes": [[2, 3], null]}`, "truck 2: is null"),
      (`{"routes": null}`, `"routes": is null`),
    )
    expect_rejection(run_on([line]), reason)
  })
}

test "blank lines aren't rejected, but count toward the line number of one that is" {
  with_tool(() => {
    result = run_on(["", "  ", `{"routes": [[1, 2], [3, 2]]}`, `{"routes": [[1, 2]]}`])
    expect_rejection(result, "customer 2 is visited twice")
    expect result.stderr.contains("only: 0 verified, 2 rejected, finished\nonly: line 3 was")
  })
}

test "a route too many is rejected, even if it's empty" {
  with_tool(() => {
    result = run_on([`{"routes": [[2, 3], [1], []]}`])
    expect_rejection(result, "it needs 3 trucks, and the fleet has 2")
  })
}
