import ./name_words { accept_name }
import ./words { Reader }

fn members(list: Str, phrase: Str, kind: Kind) -> List<Text>? {
  var reader = Reader.new(phrase)
  accept_name(edit reader, Names.parse(list), kind)
}

fn mistakes(list: Str) -> List<(Size, Text)> {
  Names.parse(list).mistakes.map(mistake => (mistake.line, mistake.message))
}

expect mistakes(example_list).is_empty()

test "a name is found whatever its case, with or without “the”" {
  phrase = each("The Dalles Pool", "dalles  POOL", "the dalles pool is open")
  expect members(example_list, phrase, :place) == ["The Dalles Pool"]
  expect members(example_list, phrase, :gear) is none
}

test "a group stands for its members, each once" {
  list = "Places:\nA\nB\nC\nLow = A, B\nMost = Low, b, C"
  expect members(list, "Most", :place) == ["A", "B", "C"]
  expect members(list, "all places", :place) == ["A", "B", "C"]
  expect members(list, "all gear", :gear) is none
}

test "the longest name wins" {
  list = "Places:\nHook Bay\nGear:\nhook\nline\nhook and line"
  expect members(list, "hook and line", :gear) == ["hook and line"]
  expect members(list, "hook, and line", :gear) == ["hook"]
  expect members(list, "hook bay", :gear) is none
}

test "a bad line is reported, and left out" {
  expect mistakes("A") == [(0, "Put this below “Places:” or “Gear:”.")]
  expect mistakes("Places:\nA\nGear:\nthe a") == [(3, "“the a” is already a name.")]
  expect mistakes("Gear:\nAll gear") == [(1, "“All gear” is already a name.")]
  expect mistakes("Places:\nA, B") == [(1, "Give each name its own line.")]
  expect mistakes("Places:\nA\n= A") == [(2, "This line needs a name.")]
  expect mistakes("Places:\nFrom the dam") == [(1, "A name can't begin with “from”.")]
  expect mistakes("Places:\nA\nGear:\nnets = A") == [(3, "“A” isn't listed above, under “Gear:”")]
  expect members("Places:\nA\nLow = A, B", "Low", :place) is none
}

test "whatever is typed, a group holds only single names of its own kind" (lines: [Str]) {
  names = Names.parse("{example_list}{lines.join("\n")}")
  for listing in names.listings {
    expect not listing.members.is_empty()
      and listing.members.all(member => names.singles(listing.kind).has(member))
  }
}

test "a line may give former names, and “formerly” needs its comma" {
  list =
    Names.parse("Places:\nC ,  Formerly\u{a0}the B,formerly A\nD formerly E\nFormerly Dry Creek")
  expect list.mistakes.is_empty()
  expect list.singles(:place) == ["C", "D formerly E", "Formerly Dry Creek"]
  expect list.listings[0].former.map(each => each.text) == ["the B", "A"]
}

test "“formerly” needs a name on each side" {
  line = each("A, formerly", "A, Formerly the", "A, formerly B, formerly", "A, formerly, B")
  expect mistakes("Places:\n{line}") == [(1, "Put the old name after “formerly”.")]
  expect mistakes("Places:\n, formerly B") == [(1, "This line needs a name.")]
}

test "“formerly” brings in one name" {
  line = each("A, formerly B, C", "A, formerly B; C", "A; formerly B", "A, formerly B,")
  expect mistakes("Places:\n{line}") == [(1, "Give each name its own line.")]
}

test "a group has no former name" {
  line = each("Low, formerly Down = A", "Low, formerly = A", "Low = A, formerly Down")
  expect mistakes("Places:\nA\n{line}")
    == [(2, "“Formerly” isn't for a group. Just change the group's name.")]
}

test "a former name belongs to one line" {
  expect mistakes("Places:\nA\nB, formerly a") == [(2, "“a” is already a name.")]
  expect mistakes("Places:\nB, formerly all gear") == [(1, "“all gear” is already a name.")]
  expect mistakes("Places:\nB, formerly On High") == [(1, "A name can't begin with “on”.")]
  expect mistakes("Places:\nB, formerly A\n{each("A", "C, formerly A", "A = B")}")
    == [(2, "“A” is already a former name of “B”.")]
  expect mistakes("Places:\nA, formerly B, formerly A\nC, formerly c").is_empty()
}

test "a former name is refused, with the new one" {
  list = "Places:\nC, formerly B, formerly A"
  old_name = each("A", "the b")
  message = "“{old_name}” is now called “C”."
  expect mistakes("{list}\nLow = {old_name}") == [(2, message)]
  expect members(list, "{old_name} is closed", :place) fails words.Mistake {
    message,
    start: 0,
    end: old_name.size,
  }

  expect members(list, old_name, :gear) is none
}

test "the longest name wins, whether it's present or former" {
  list =
    "Gear:\nhook\nline\nrod, formerly hook and line\nbag net, formerly bag\ndip, formerly dip net"
  expect members(list, each("hook and line", "bag", "dip net"), :gear) fails words.Mistake { .. }
  expect members(list, "hook, and line", :gear) == ["hook"]
  expect members(list, "bag net", :gear) == ["bag net"]
  expect members(list, "dip on", :gear) == ["dip"]
}
