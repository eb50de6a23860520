// Tries where a career ends, for someone who loses no leave for years.
import ./account { Account }
import ./engine { Arithmetic }
import ./handbook { Handbook }
import ./model
import ./report { write }
import ./review { Review }
import ./samples { Mode, Sample, Terms, YearDay, shifted }
import ./verdict

type Hours = Int where 0 <= it <= 1500
type LongLifetime = Int where 1 <= it <= 96
type Wait = Int where 0 <= it <= 20_000

// What may take leave away, though not for years. This cap is vague, and so has two readings.
type Threat = cap(Hours) | carryover(Hours) | lifetime(LongLifetime) | award(lasts: Wait)

// Someone who stays, with nothing to lose leave to but this threat.
fn under_threat(sample: Sample, threat: Threat) -> Handbook {
  terms = Terms { ..sample.terms, cap: none, carryover: none, deadline: none, lifetime: none }
  steps = sample.steps.filter(step => step.deed is not :receives(_, some(_)))
  start = sample.date_at(0)
  heading = match threat {
    :cap(hours) => "cap the balance at {hours} hours\ncareer Ann"
    :carryover(hours) => "carry over at most {hours} hours\ncareer Ann"
    :lifetime(months) => "leave lasts {months} months\ncareer Ann"
    :award(lasts) => "career Ann\n{start} receives 100 days to use through {shifted(start, lasts)}"
  }

  text = Sample { ..sample, terms, steps, leaves: none }.text().replace("career Ann", heading)
  handbook.parse("{text}\n{start} example: taken 0 days")
}

// The first days of the 52 leave years that begin after the date.
fn year_starts_after(date: Date, year_start: YearDay) -> List<Date> {
  shifted(date, 1).through(shifted(date, 52 * 366)).filter(each => model.falls_on(year_start, each))
}

fn expect_first_loss_to_be_told(sample: Sample, threat: Threat) {
  book = under_threat(sample, threat)
  career = book.careers[0]
  policy = Policy(book.rules())
  starts = year_starts_after(career.last_mentioned, sample.terms.year_start)
  (usual, limit) = (starts[1], starts[51])
  lost = Arithmetic.all
    .flat_map(arithmetic => Account(policy, career, limit, arithmetic).losses)
    .filter(loss => loss.last_day_to_take() < limit)
  due = lost.map(loss => loss.last_day_to_take()).min() else usual
  end = if due <= usual { usual } else { starts[starts.count(start => start <= due)] }

  followed = Review(book, none)
  report = write(followed, true)
  expect report == write(Review(book, end), true)
  match lost.map(loss => loss.date).min() {
    some(first) => expect report.contains("Starts losing leave on {first}.")
    none => expect report.contains("No leave is lost by {usual}.")
  }

  (longer, shorter) = (followed.outcomes[0], Outcome(policy, career, usual))
  expect verdict.judge(longer) == verdict.judge(shorter)
  for arithmetic in Arithmetic.all {
    (ours, theirs) = (longer.account(arithmetic), shorter.account(arithmetic))
    expect ours.refusals == theirs.refusals
    for date in (ours.dates() + theirs.dates()).filter(each => each <= usual) {
      expect ours.on(date) == theirs.on(date)
    }
  }
}

test "someone who stays is followed to their first loss, and nothing earlier changes" (
  sample: Sample,
  threat: Threat,
) {
  set_time_limit(120s)
  expect_first_loss_to_be_told(sample, threat)
}

test "a first loss is told on the days around the usual end and around the 50-year limit" {
  set_time_limit(120s)
  sample = Sample { terms: Terms { pay: :yearly, year_start: each(0, 59) }, steps: [] }
  starts = year_starts_after(sample.date_at(0), sample.terms.year_start)
  last_day = shifted(starts[each(1, 51)], each(-1, 0, 1))
  lasts = Wait.of(time.days_between(sample.date_at(0), last_day)) else panic("it's in 55 years")
  expect_first_loss_to_be_told(sample, :award(lasts))
}

// The rules give about 750 hours by the end of 2029. Payroll gives more or less, as it rounds.
test "a first loss is told if the two calculations reach a cap in different years" {
  terms = Terms { pay: :monthly, mode: each(Mode.up, Mode.down), grain: :hour }
  cap: Hours = if terms.mode is :up { 755 } else { 745 }
  expect_first_loss_to_be_told(Sample { terms, steps: [] }, :cap(cap))
}
