// Decides whether the answer to a question about the constant's float is certain.
import ./float { Float, Format }
import ./interval { Interval }
import ./rounding { Mode }

pub data Question { format: Format, mode: Mode }

pub data Finding { float: Float }

pub fn Finding.text(self) -> Text { @float.text() }

// Returns what holds throughout the interval, or none if there's a boundary in it.
pub fn settled(interval: Interval, question: Question) -> Finding? {
  Finding { float: try rounding.settled(interval, question.format, question.mode) }
}

pub fn nearby_boundary(interval: Interval, question: Question) -> Text {
  rounding.nearby_boundary(interval, question.format, question.mode).text()
}
