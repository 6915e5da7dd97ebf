// Decides whether the answer to a question about the constant's float is certain.
import ./check { Check }
import ./float { Float, Format }
import ./fraction { Fraction }
import ./interval { Interval }
import ./rounding { Mode }

// `value` is a library's answer, if there's one to check.
pub data Question { format: Format, mode: Mode, value: Float? = none }

pub data Finding { format: Format, float: Float, check: Check? }

// It's the true answer to the question, if the constant is x.
pub spec fn Finding.answers(self, question: Question, x: Fraction) -> Bool {
  opaque
  @format == question.format
    and rounding.is_rounding(@float, x, question.format, question.mode)
    and match (question.value, @check) {
      (some(value), some(checked)) => checked.is_true(value, @float, question.format, x)
      (none, none) => true
      else => false
    }
}

pub fn Finding.text(self) -> Text {
  if @check is some(checked) { "{@float.text()}\n{checked.text()}" } else { @float.text() }
}

pub fn Finding.rejects_value(self) -> Bool {
  @check is some(checked) and checked.verdict is not :correct
}

// Returns what holds throughout the interval, or none if there's a boundary in it.
pub fn settled(interval: Interval, question: Question) -> Finding? {
  claim if result is some(found) {
    every x: Fraction {
      if interval.contains(x) { found.answers(question, x) }
    }
  }

  // An exact sum is never held back.
  claim if interval.low == interval.high { result is not none }

  format = question.format
  correct = try rounding.settled(interval, format, question.mode)
  value = question.value else return Finding { format, float: correct, check: none }
  Finding { format, float: correct, check: try check.settled(value, correct, format, interval) }
}

// Names a boundary in an unsettled interval. It's one of the error's only if the float is settled.
pub fn nearby_boundary(interval: Interval, question: Question) -> Text {
  if question.value is some(value)
      and rounding.settled(interval, question.format, question.mode) is some(correct) {
    error = check.nearby_boundary(value, correct, question.format, interval)
    return "a point {error} ulp from the checked value"
  }

  rounding.nearby_boundary(interval, question.format, question.mode).text()
}
