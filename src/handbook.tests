import unicode
import ./career { HoursChange }
import ./helpers { day, number }

const sample = """
  accrue monthly  # Section 4.1

  Career Ann Lee
    2026-07-01 works 20 hours a week
    2026-01-01 works 40 hours a week
    2026-02-02 receives 2 days to use through 2026-05-01
    2026-12-31 leaves
    2026-12-31 takes 4 hours
    2026-12-31 example: earned 0.830 days since 2026-12-01
  """

test "a career's lines are put in order of date" {
  book = parse(
    each(sample, "\u{feff}{sample}", sample.replace("\n", "\r\n"), sample.replace(" ", "\u{a0}"))
  )
  expect book.readings.map(reading => reading.wording) == ["accrue monthly"]
  [ann] = book.careers else panic("there's one career")
  expect ann.name == "Ann Lee"
    and ann.start == day("2026-01-01")
    and ann.leaving == day("2026-12-31")
  expect ann.changes[1] == HoursChange { date: day("2026-07-01"), weekly: number("20") }
  expect ann.awards[0].last_day == day("2026-05-01") and ann.absences.size == 1
  expect ann.examples[0].line == 9 and ann.examples[0].places == 3
}

table Break           | text: Str {
  line_feed           | "\n"
  windows             | "\r\n"
  carriage_return     | "\r"
  vertical_tab        | "\u{b}"
  form_feed           | "\u{c}"
  next_line           | "\u{85}"
  line_separator      | "\u{2028}"
  paragraph_separator | "\u{2029}"
}

data Ending { has_comment: Bool, mark: Break }

test "a handbook reads the same, however each of its lines ends" (endings: [Ending; 9]) {
  var text = ""
  for index, line in sample.lines() {
    ending = endings[index]
    text.add("{line} {if ending.has_comment { "# See page 4" } else { "" }}{ending.mark.text}")
  }

  expect parse(text) == parse(sample)
}

// Unicode's mandatory line breaks are all of its white space, apart from the tab and the spaces.
fn unicode_breaks() -> List<Char> {
  var marks = List<Char>()
  for code in 0..=0xffff {
    mark = Char.of(u32(code)) else continue
    if mark.is_space() and mark != '\t' and unicode.category(mark) is not :space_separator {
      marks.push(mark)
    }
  }

  marks
}

type Parsed = read_as(Handbook) | refused(Mistake)

fn parsed(text: Str) -> Parsed {
  Parsed.read_as(parse(text)) catch e { :refused(e) }
}

test "each of Unicode's line breaks ends a line wherever it stands, even in a comment" {
  mark = each(unicode_breaks())
  for at in 0..=sample.size {
    (before, after) = (sample[..at], sample[at..])
    for comment in ["", "# See page 4"] {
      expect parsed("{before}{comment}{mark} {after}") == parsed("{before}\n {after}")
    }
  }
}

test "an impossible event is refused by its line" {
  event = each(
    "2025-12-31 takes 1 day",
    "2027-01-01 takes 1 day",
    "2026-07-01 works 30 hours a week",
    "2026-02-30 takes 1 day",
    "2026-03-01 takes -1 days",
    "2026-03-01",
    "2026-03-01 receives 1 day to use through 2026-02-28",
    "2026-03-01 example: lost 1 day",
    "2026-03-01 example: remaining 1 day since 2026-01-01",
    "2026-03-01 example: owed 1 day since 2026-01-01",
    "2026-03-01 example: available 1 day since 2026-01-01",
    "2026-03-01 example: earned 1 day since 2026-03-02",
    "accrue yearly",
    "career Ann Lee",
    "career Bo",
    "career",
  )
  expect parse("{sample}\n{event}") fails Mistake { line: some(10), .. }
}

test "an event needs a career" {
  expect parse("2026-01-01 works 40 hours a week") fails Mistake { line: some(1), .. }
}
