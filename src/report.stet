// Words the report: what each stage is called, what it says of its result, and the table of them.
import printf
import unicode
import ./approximation { Approximation, Expansion }
import ./float { Format }
import ./stages { Stage, Stages }

// Each `finish_` function ends a stage, so it's called as soon as that stage's work is done.
pub fn finish_bound(edit stages: Stages, terms: Int) {
  stages.finish("bound", 0, terms.with_noun("term", "terms"))
}

// The stages whose result is a fraction.
pub type FractionStage = telescope | merge | root

pub fn finish_fraction(edit stages: Stages, stage: FractionStage, fraction: Approximation) {
  (above, below) = (fraction.numerator.digit_count(), fraction.denominator.digit_count())
  bytes = fraction.numerator.byte_size() + fraction.denominator.byte_size()
  result = "{above.with_noun("digit", "digits")} over {below.with_commas()}"
  stages.finish(stage.name, bytes, result)
}

pub fn finish_division(edit stages: Stages, expansion: Expansion) {
  result = expansion.places.with_noun("place", "places")
  stages.finish("divide", expansion.units.byte_size(), result)
}

// `settled_bytes` is the size of the answer, or none if it was held back.
pub fn finish_digits(edit stages: Stages, places: Size, settled_bytes: Int?) {
  if settled_bytes is some(bytes) {
    stages.finish("digits", bytes, places.with_noun("certain place", "certain places"))
  } else {
    stages.finish("digits", 0, "the error bound straddles a digit boundary")
  }
}

pub fn finish_rounding(edit stages: Stages, format: Format, settled_bytes: Int?) {
  if settled_bytes is some(bytes) {
    stages.finish("round", bytes, "{format.bits.with_commas()} bits")
  } else {
    stages.finish("round", 0, "the error bound straddles a boundary")
  }
}

pub fn text(stages: [Stage]) -> Text {
  var rows: List<List<Text>> = [["stage", "time", "held", "peak memory", "result size", "result"]]
  var total = 0s
  for stage in stages {
    (held, peak) = (size_text(stage.held_bytes), size_text(stage.peak_bytes))
    size = size_text(stage.result_bytes)
    rows.push([stage.name, milliseconds(stage.time), held, peak, size, stage.result])
    total += stage.time
  }

  rows.push(["total", milliseconds(total)])
  unicode.format_table(rows, [:left, :right, :right, :right, :right]).trim_end()
}

fn size_text(bytes: Int?) -> Text {
  if bytes is some(count) { printf.format_size(count, :decimal) } else { "unknown" }
}

fn milliseconds(time: Duration) -> Text { "{(time.float_seconds() * 1000.0).to_fixed(2)} ms" }
