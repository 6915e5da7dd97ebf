// Any number stays well within what a multiplication can handle exactly (product.with_both_cut).
pub const max_digits = 1_000_000_000

// More terms than this would make a fraction of over `max_digits`, even at one bit each. So no sum
// has more, and `batch.max_exact_n` has to cover them all.
pub const max_terms = 4_000_000_000

// Why a series can't be summed.
pub type Refusal =
  | divides_by_zero(term: Int)
  | ratio_is_unbounded
  | ratio_tends_above_one
  | ratio_tends_to_one
  | shrinks_too_late
  | fraction_too_large

pub fn Refusal.reason(self) -> Text {
  match self {
    :divides_by_zero(term) => "term {term} divides by zero"
    :ratio_is_unbounded =>
      no_bound_or_end("the ratio grows without limit, since its numerator has the higher degree")
    :ratio_tends_above_one => no_bound_or_end("the ratio's magnitude tends to more than 1")
    :ratio_tends_to_one => no_bound_or_end(
      "the ratio's magnitude tends to 1, so the series converges too slowly or not at all"
    )
    :shrinks_too_late => no_bound(
      "the terms aren't shown to keep shrinking by a billionth each, "
        + "from any of the first {max_terms.with_commas()}"
    )
    :fraction_too_large => "this needs so many terms that their fraction would have "
      + "over {max_digits.with_commas()} digits"
  }
}

fn no_bound(why: Str) -> Text { "can't bound the tail: {why}" }

// Where the ratio tends only matters since no end was found. There may be one further out.
fn no_bound_or_end(trend: Str) -> Text {
  no_bound("{trend}. The series doesn't end within its first {max_terms.with_commas()} terms")
}
