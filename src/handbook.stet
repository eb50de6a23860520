// Reads the officer's file, which has the rules and then the careers.
import ./ambiguity
import ./career { Career, DatedLine }
import ./rule { Reading, Rule }
import ./wording { Mistake }

pub data Handbook { readings: List<Reading>, careers: List<Career> }

// Returns the rules of all its readings, with the one that's assumed first on each topic.
pub fn Handbook.rules(self) -> List<Rule> {
  ambiguity.by_precedence(@readings).map(reading => reading.rule)
}

data Section { line: Int, events: List<DatedLine> = [] }

pub fn parse(text: Str) -> Handbook {
  var readings = List<Reading>(), sections = Map<Text, Section>(), current: Text? = none
  for index, whole in without_pasted_marks(text).lines() {
    line = index + 1
    content = whole.cut('#').0.words().list().join(" ")
    if content.is_empty() { continue }

    (first, rest) = content.cut(' ')
    if first.equals_no_case_ascii("career") {
      name = rest else fail Mistake { message: "this career needs a name", line }
      if sections.has(name) {
        fail Mistake { message: "there's already a career named {name}", line }
      }

      sections[name] = Section { line }
      current = name
    } else if first[0].is_digit() {
      name = current
        else fail Mistake { message: "an event belongs below a heading such as 'career Ann'", line }
      date = wording.date(first) catch e { fail e.at(line) }
      edit section = sections.get(name) else panic("the current career has a section")
      section.events.push(DatedLine { line, date, event: rest else "" })
    } else if current is none {
      readings += rule.readings(line, content) catch e { fail e.at(line) }
    } else {
      fail Mistake {
        message: "a career's lines begin with a date, and rules go above the careers",
        line,
      }
    }
  }

  var careers = List<Career>()
  for name, section in sections {
    careers.push(Career(name, section.events) catch e { fail e.at(section.line) })
  }

  Handbook { readings, careers }
}

// CR LF comes first, so that it counts as one.
const line_breaks: List<Text> = ["\r\n", "\r", "\u{b}", "\u{c}", "\u{85}", "\u{2028}", "\u{2029}"]

// Word processors add a byte-order mark, no-break spaces and line breaks of their own, which their
// users can't tell from plain text.
fn without_pasted_marks(text: Str) -> Text {
  var plain = text.trim_prefix("\u{feff}").replace("\u{a0}", " ")
  for mark in line_breaks { plain = plain.replace(mark, "\n") }
  plain
}
