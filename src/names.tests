fn members(list: Str, phrase: Str, kind: Kind) -> List<Text>? {
  var reader = Reader.new(phrase)
  Names.parse(list).accept(edit reader, kind)
}

fn mistakes(list: Str) -> List<(Size, Text)> {
  Names.parse(list).mistakes.map(mistake => (mistake.line, mistake.message))
}

expect mistakes(example_list).is_empty()

test "a name is found whatever its case, with or without “the”" {
  phrase = each("The Dalles Pool", "dalles  POOL", "the dalles pool is open")
  expect members(example_list, phrase, :place) == ["The Dalles Pool"]
  expect members(example_list, phrase, :gear) is none
}

test "a group stands for its members, each once" {
  list = "Places:\nA\nB\nC\nLow = A, B\nMost = Low, b, C"
  expect members(list, "Most", :place) == ["A", "B", "C"]
  expect members(list, "all places", :place) == ["A", "B", "C"]
  expect members(list, "all gear", :gear) is none
}

test "the longest name wins" {
  list = "Places:\nHook Bay\nGear:\nhook\nline\nhook and line"
  expect members(list, "hook and line", :gear) == ["hook and line"]
  expect members(list, "hook, and line", :gear) == ["hook"]
  expect members(list, "hook bay", :gear) is none
}

test "a bad line is reported, and left out" {
  expect mistakes("A") == [(0, "Put this below “Places:” or “Gear:”.")]
  expect mistakes("Places:\nA\nGear:\nthe a") == [(3, "“the a” is already a name.")]
  expect mistakes("Gear:\nAll gear") == [(1, "“All gear” is already a name.")]
  expect mistakes("Places:\nA, B") == [(1, "Give each name its own line.")]
  expect mistakes("Places:\nA\n= A") == [(2, "This line needs a name.")]
  expect mistakes("Places:\nFrom the dam") == [(1, "A name can't begin with “from”.")]
  expect mistakes("Places:\nA\nGear:\nnets = A") == [(3, "“A” isn't listed above, under “Gear:”")]
  expect members("Places:\nA\nLow = A, B", "Low", :place) is none
}

test "whatever is typed, a group holds only single names of its own kind" (lines: [Str]) {
  names = Names.parse("{example_list}{lines.join("\n")}")
  for entry in names.entries {
    expect not entry.members.is_empty()
      and entry.members.all(member => names.singles(entry.kind).has(member))
  }
}

test "a group's name is used only if all of it is meant" {
  list = Names.parse(example_list)
  expect list.abbreviate(:gear, ["set gillnets", "drift gillnets", "dip nets"])
      .map(each => each.name)
    == ["gillnets", "dip nets"]
  expect list.abbreviate(:gear, list.singles(:gear)).map(each => each.name) == ["all gear"]
}
