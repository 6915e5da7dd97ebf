// What can be asked of a number, and the answer that comes back.
import ./finding { Finding, Question }

pub type Goal = digits(places: Size) | float(Question)

pub fn Goal.places(self) -> Size {
  match self {
    :digits(places) => places
    :float(question) => question.format.places()
  }
}

// What's to be printed, and for a float, what that says.
pub data Answer { text: Text, finding: Finding? = none }
