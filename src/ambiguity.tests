fn others(lines: [Str]) -> List<Text> {
  find(lines.flat_map(line => rule.readings(1, line))).map(found => found.other.wording)
}

test "vague and conflicting lines are ambiguous" {
  vague = "carried leave expires on May 1"
  expect others([vague, vague]) == ["carried leave expires at the start of may 1"]
  expect others(["accrue monthly", "a day is 8 hours", "accrue yearly"]) == ["accrue yearly"]
  expect others(["promise 1 day a year", "promise 2 days a year after 0 years"]).size == 1
}

test "a repeated rule and a promise for longer service aren't" {
  expect others(["a day is 8 hours", "A day is 8.0 hours"]).is_empty()
  expect others(["promise 20 days a year", "promise 25 days a year after 5 years"]).is_empty()
}
