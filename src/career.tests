import random
import ./handbook
import ./report { write }
import ./review { Review }
import ./samples { Bunched, Sample }

// The examples keep their places, since the report gives their line numbers.
fn expect_same_report_in_any_order(sample: Sample, seed: u8) {
  text = sample.text()
  (rules, some(events)) = text.cut_text("career Ann\n") else panic("a sample has a career")
  examples = Measure.all.map(measure => "{sample.last_day()} example: {measure.name} 0 days")
  var shuffled = events.lines(), rng = random.new(seed)
  rng.shuffle(edit shuffled)
  reports = [events.lines(), events.lines().reversed(), shuffled].map(lines => {
    book = handbook.parse("{rules}career Ann\n{lines.join("\n")}\n{examples.join("\n")}")
    write(Review(book, sample.last_day()), false)
  })

  expect reports[0] == reports[1] and reports[0] == reports[2]
}

test "the order of a career's lines changes nothing in its report" (
  sample: Sample,
  bunched: Bunched,
  seed: u8,
) {
  set_time_limit(120s)
  expect_same_report_in_any_order(sample, seed)
  expect_same_report_in_any_order(bunched.sample(), seed)
}
