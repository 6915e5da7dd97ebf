// One attempt at an answer: runs the stages at one precision, and sees whether that settles it.
import ./approximation { Approximation, Expansion }
import ./cells { Cell }
import ./constant { Constant, Total }
import ./digits
import ./division
import ./finding { Finding, Question }
import ./fraction { Fraction }
import ./goal { Answer, Goal }
import ./interval { Interval }
import ./pi
import ./pieces { digits_per_piece }
import ./product
import ./report
import ./series { Series }
import ./stages { Stages }
import ./summation
import ./tail { Tail }
import ./telescoping

// What the stages have found for a goal. It's exact if its expansion is.
pub type Attempt {
  pub readonly goal: read Goal,
  pub readonly expansion: Expansion,
  undivided: Approximation?,
}
  // An exact expansion settles any digits. But a float's boundaries may lie between its units, so
  // for a float, the fraction that it came from is kept too.
  claim (@undivided is not none) == (@expansion.is_exact and @goal is :float(_))

// The constant may be x.
spec fn Attempt.encloses(self, x: Fraction) -> Bool {
  @expansion.encloses(x) and if @undivided is some(fraction) { fraction.is_near(x) }
}

// Wherever the attempt leaves room for the constant to be, the answer is true.
pub spec fn Attempt.shows(self, answer: Answer, question: Question) -> Bool {
  opaque
  answer.finding is some(found) and answer.text == found.text() and every x: Fraction {
    if @encloses(x) { found.answers(question, x) }
  }
}

pub spec fn Attempt.is_certain(self) -> Bool {
  match @goal {
    :digits(places) => digits.is_certain(@expansion, places)
    :float(question) => @finding(question) is not none
  }
}

// Runs the stages up to the division. They share one space to work in.
pub fn expand(
  total: Total,
  known_tail: Tail,
  goal: Goal,
  extra_digits: Size,
  edit stages: Stages,
) -> Attempt {
  from goal

  claim if succeeds { identical(result.goal, goal) }
  claim if succeeds and total.constant is :sum(_) and known_tail.shrinks_after is none {
    result.expansion.is_exact
  }

  claim if total.constant is :sum(series) and telescoping.closed_form(series) is not none {
    succeeds and result.expansion.is_exact
  }

  claim succeeds or fails :fraction_too_large

  // What's divided has had the addend added, just once.
  claim Approximation.plus.calls.size <= 1
  claim before Approximation.expanded(divided, _, _) {
    any Approximation.plus(_, added) returned sum { added == total.addend and sum == divided }
  }

  places = goal.places() + extra_digits
  var space = List<Cell>()
  product.make_room(edit space, division.room_for(places / digits_per_piece))
  fraction = approximate(total.constant, known_tail, places, edit space, edit stages)
  attempt = divide(fraction.plus(total.addend), goal, places, edit space)

  // The space is freed after its last use, so this stage doesn't report it as held.
  report.finish_division(edit stages, attempt.expansion)
  attempt
}

// Dividing a fraction, and making pi from a sum, each take this many digits of its accuracy.
const digits_lost_per_step = 1

// Returns a fraction for the constant, which is accurate enough to be divided to `places`.
fn approximate(
  constant: Constant,
  known_tail: Tail,
  places: Size,
  edit space: List<Cell>,
  edit stages: Stages,
) -> Approximation {
  // Every sum allows for both steps, though only pi's takes them both.
  accuracy = places + digits_lost_per_step
  sum_accuracy = accuracy + digits_lost_per_step
  sum = sum_to_accuracy(constant.series(), known_tail, sum_accuracy, edit space, edit stages)
  if constant is not :pi { return sum }

  near_pi = pi.from_sum(sum, accuracy, edit space)
  report.finish_fraction(edit stages, :root, near_pi)
  near_pi
}

fn sum_to_accuracy(
  series: Series,
  known_tail: Tail,
  accuracy: Size,
  edit space: List<Cell>,
  edit stages: Stages,
) -> Approximation {
  claim if succeeds and known_tail.shrinks_after is none { result.is_exact() }
  claim if telescoping.closed_form(series) is not none { succeeds and result.is_exact() }
  claim succeeds or fails :fraction_too_large

  if telescoping.closed_form(series) is some(sum) {
    report.finish_fraction(edit stages, :telescope, sum)
    return sum
  }

  count = summation.terms_needed(series, known_tail, accuracy)
  report.finish_bound(edit stages, count)
  sum = summation.partial_sum(series, known_tail, count, edit space)
  report.finish_fraction(edit stages, :merge, sum)
  sum
}

fn divide(take fraction: Approximation, goal: Goal, places: Size, edit space: [Cell]) -> Attempt {
  from goal

  undivided: Approximation? = if goal is :float(_) and fraction.is_exact() {
    fraction
  } else {
    none
  }

  Attempt { goal, expansion: fraction.expanded(places, edit space), undivided }
}

pub fn settle(attempt: Attempt, edit stages: Stages) -> Answer? {
  claim if attempt.goal is :digits(places) and result is some(answer) {
    every x: Fraction {
      if attempt.expansion.encloses(x) { answer.text == digits.cut_off(x, places) }
    }
  }

  claim if attempt.goal is :float(question) and result is some(answer) {
    attempt.shows(answer, question)
  }

  claim (result is not none) == attempt.is_certain()
  claim if attempt.expansion.is_exact { result is not none }

  match attempt.goal {
    :digits(places) => settle_digits(attempt.expansion, places, edit stages)
    :float(question) => settle_float(attempt, question, edit stages)
  }
}

fn settle_digits(expansion: Expansion, places: Size, edit stages: Stages) -> Answer? {
  require places <= expansion.places

  text = digits.settled(expansion, places)
  report.finish_digits(edit stages, places, text?.size)
  Answer { text: try take text }
}

fn settle_float(attempt: Attempt, question: Question, edit stages: Stages) -> Answer? {
  answer: Answer? = if attempt.finding(question) is some(found) {
    Answer { text: found.text(), finding: found }
  } else {
    none
  }

  report.finish_rounding(edit stages, question.format, answer?.text.size)
  answer
}

// The expansion is tried first, since an exact fraction may be far longer.
fn Attempt.finding(self, question: Question) -> Finding? {
  finding.settled(Interval.around(@expansion), question)
    else finding.settled(Interval.at(try @undivided), question)
}
