// An instance that's small enough to check by hand, with candidates and answers for it, for all the
// tests to share.
import ./fleet { Instance }

// The matrix isn't symmetric, and the trucks differ, so that mixing up either is noticed.
pub const town_json = """
  \{
    "trucks": [\{"capacity": 10}, \{"capacity": 6}],
    "customers": [
      \{"demand": 4, "earliest": 0, "latest": 30},
      \{"demand": 6, "earliest": 25, "latest": 40},
      \{"demand": 3, "earliest": 0, "latest": 45}
    ],
    "travel": [[0, 10, 20, 30], [11, 0, 5, 25], [21, 6, 0, 20], [31, 26, 12, 0]]
  }
  """

pub fn town() -> Instance {
  fleet.parse(town_json) catch e { panic("the sample is invalid: {e}") }
}

// Lines that a solver might print for the town. No routes are cheaper than 92.
pub const costs_92 = `{"routes": [[2, 3], [1]]}`
pub const costs_97 = `{"routes": [[1, 2], [3]]}`
pub const overloaded = `{"routes": [[1, 2, 3]]}`

// The trips for those routes, as the command writes them.
pub const trips_92 = `[{"load":9,"leaves":5,"returns":76,"stops":[`
  + `{"customer":2,"arrival":25,"leaves":25},{"customer":3,"arrival":45,"leaves":45}]},`
  + `{"load":4,"leaves":0,"returns":21,"stops":[{"customer":1,"arrival":10,"leaves":10}]}]`

pub const trips_97 = `[{"load":10,"leaves":0,"returns":46,"stops":[`
  + `{"customer":1,"arrival":10,"leaves":10},{"customer":2,"arrival":25,"leaves":25}]},`
  + `{"load":3,"leaves":0,"returns":61,"stops":[{"customer":3,"arrival":30,"leaves":30}]}]`

pub const answer_92 =
  `{"solver":"./anneal","found_after_ms":8340,"cost":92,"trucks":` + trips_92 + "}\n"

pub const answer_97 =
  `{"solver":"./insert","found_after_ms":21,"cost":97,"trucks":` + trips_97 + "}\n"
