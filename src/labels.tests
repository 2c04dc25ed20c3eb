import ./example_office { example }

test "a group's name is used only if all of it is meant" {
  expect abbreviated(example, :gear, ["set gillnets", "drift gillnets", "dip nets"])
    == ["gillnets", "dip nets"]
  expect abbreviated(example, :gear, example.singles(:gear)) == ["all gear"]
}
