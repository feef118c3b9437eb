import ./fixtures { ready_prep }
import ./refill { Totals, totals }

test "what's left is the back of the last load, and can't be more than was loaded" {
  var prep = Prep.of_sample(100)
  prep.set_left(:a1, 3)
  prep.set_left(:a1, 7)
  prep.set_left(:a1, -1)
  expect prep.stock(:a1).entries().found() == [101, 103, 103]
}

test "gaps come forward with the packs, and aren't counted as packs" {
  var prep = Prep.of_sample(100)
  prep.correct(:a1, [none, 101, none, 102, 103])
  prep.set_left(:a1, 4)
  expect prep.stock(:a1).entries().left == 3
    and prep.stock(:a1).entries().found() == [none, 101, none, 102, 103]
  prep.set_left(:a1, 2)
  expect prep.stock(:a1).entries().sold() == 1
    and prep.stock(:a1).entries().found() == [none, 102, 103]
  prep.set_left(:a1, 1)
  expect prep.stock(:a1).entries().found() == [103]
}

test "the sample's plan for three days adds up as it does by hand" {
  expect totals(Prep.of_sample(100).plan_for(103))
    == Totals { pulled: 10, kept: 29, loaded: 41, short: 2 }
}

test "a change takes back just the confirmations that depended on it" {
  var prep = ready_prep()
  prep.set_return_day(103)
  expect prep.is_ready()
  prep.set_left(:a1, 1)
  prep.correct(:b2, [105])
  prep.set_van(:c1, [])
  expect prep.counted == [:c, :d] and prep.laid_out == [:d]
  prep.set_return_day(104)
  expect prep.counted == [:c, :d] and prep.laid_out.is_empty()
}

test "the return has to be after today" {
  var prep = ready_prep()
  prep.set_return_day(100)
  expect prep.return_day is none
}

test "on a later day her own entries stay, but not her confirmations or a return that has come" {
  var prep = ready_prep()
  prep.set_van(:a2, [Batch { count: 1, use_by: 120 }])
  prep.start_day(102)
  expect prep.return_day == 103 and prep.counted.is_empty() and not prep.is_van_checked
  expect prep.stock(:a1).van == [Batch { count: 6, use_by: 104 }]
  expect prep.stock(:a2).van == [Batch { count: 1, use_by: 120 }]
  prep.start_day(103)
  expect prep.return_day is none
}

test "the van's dates move on with the day only while it's an untouched sample" {
  var prep = Prep.of_sample(100)
  prep.start_day(101)
  expect prep.stock(:a1).van == [Batch { count: 6, use_by: 105 }]
  if each(true, false) { prep.confirm_van() } else { prep.set_van(:d3, []) }
  for day in [102, 103] { prep.start_day(day) }
  expect prep.stock(:a1).van == [Batch { count: 6, use_by: 105 }]
}
