test "a proposal can't take a letter of another stance, or one that has a campaign" {
  stances: List<Stance> = [:support, :oppose, :support, :support]
  submissions = stances.map(stance => Submission { stance, text: "The same words." })
  grouping = Grouping(submissions, [
    Proposal { stance: :support, rows: [0, 1] },
    Proposal { stance: :support, rows: [0, 2] },
  ])
  expect grouping.members(0) == [0]
  expect grouping.members(1) == [2]
  expect grouping.members(none) == [1, 3]
}
