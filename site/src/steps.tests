test "only the spirals that need work get steps, and each is cleared before it's loaded" {
  var plan = List.filled(spiral_count, Refill([10], [], 10))
  expect steps_for(plan).is_empty()

  plan[1] = Refill([9, 10], [11, 11], 10)
  plan[4] = Refill([10], [11], 10)
  plan[11] = Refill([9], [], 10)
  expect steps_for(plan).map(step => "{step.task.name} {step.spiral.label}")
    == ["clear A2", "load A2", "load B2", "clear D3"]
  expect estimated_seconds(plan) == 4 * 2 + 6 * 2
}
