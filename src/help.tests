// The help page.
import ./example_office { ledger_of }
import ./screens { Desk, f1 }
import ./view { help_text }

// The examples are the paragraph after the one that begins with the heading.
fn examples_under(heading: Str) -> List<Text> {
  paragraphs = help_text.split_text("\n\n").list()
  at = paragraphs.find_where(each => each.starts_with("{heading}  "))
    else panic("the help lacks {heading}")
  paragraphs[at + 1].lines().map(line => copy line)
}

test "every example in the help can be issued" {
  for line in examples_under("SENTENCES").filter(each => not each.contains("Note:")) {
    expect ledger_of([line]) succeeds
  }

  for line in examples_under("HOURS") + examples_under("WEEKDAYS AND WEEKLY HOURS") {
    expect ledger_of(["Zone 6 is closed {line}"]) succeeds
  }

  exceptions = examples_under("EXCEPTIONS").join(",")
  expect ledger_of(["Zone 6 is closed until further notice {exceptions}"]) succeeds
}

test "the help explains each of these, in a window of this size" {
  (phrase, size) = each(
    ("SENTENCES", (80, 24)),
    ("from last year to five years after this one", (120, 50)),
    ("weekly from 6 am Monday to 6 pm Thursday, from June 16", (120, 50)),
    ("an excepted date is the whole night that begins on it", (120, 50)),
    (`Begin each exception with "except"`, (120, 60)),
    ("Lake Umatilla, formerly John Day Pool", (120, 100)),
  )
  var desk = Desk([], size)
  expect desk.press(f1).contains(phrase)
}
