// Whether these teams split one, and whether they add teammates, if Ann and Bo are the only team.
fn compare(take members: List<List<Text>>) -> (Bool, Bool) {
  (new, recorded) = (Teams { members }, Teams { members: [["ann", "bo"]] })
  (new.split_a_team_of(recorded), new.add_teammates_to(recorded))
}

test "new teams may split a team, add teammates, or do both or neither" {
  expect compare([]) == (true, false)
  expect compare([["ann", "bo", "cy"]]) == (false, true)
  expect compare([["ann", "cy"]]) == (true, true)
  expect compare([["bo", "ann"]]) == (false, false)
}
