import ./example_office { example }

expect complete("bon", example) == Completion { start: 0, names: ["Bonneville Pool"] }
expect complete("to d", example)?.names == ["The Dalles Pool", "drift gillnets", "dip nets"]
expect complete("to hook a", example) == Completion { start: 3, names: ["hook and line"] }
expect complete("the dal", example) == Completion { start: 0, names: ["The Dalles Pool"] }
expect complete("Zone 6 is ", example) is none
