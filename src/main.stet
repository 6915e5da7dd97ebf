import cli
import io
import scan
import system
import unicode
import ./constant { Constant, Total }
import ./finding { Question }
import ./float { Float, Format, max_bits }
import ./formula { Ratio }
import ./goal { Goal }
import ./literal
import ./rational { Rational }
import ./refusal { Refusal, max_digits }
import ./report
import ./rounding { Mode }
import ./search { ExtraDigits, Undecided }
import ./series { Series }
import ./stages { Stages }

// Nothing is printed but what `compute` has settled, as it was asked to.
claim before io.write_stdout(printed) {
  any cli.read<Options>(_, _, _, _, _) returned options {
    any search.compute(_, goal, extra, _) returned answer {
      options.asks_for(goal)
        and extra.most == options.max_extra_digits
        and (printed == answer.text or printed == "\n")
    }
  }
}

// The fraction only reaches the computation in lowest terms.
claim before search.compute(total, _, _, _) {
  any Rational.reduced(_) returned addend { total.addend == addend }
}

claim never uses Stdout except [io.write_stdout, cli.read, cli.report]

spec fn Options.asks_for(self, goal: Goal) -> Bool {
  match goal {
    :digits(places) => @float is none and places == (@digits else 100)
    :float(question) => @float is some(name)
      and Format.parse(name) == question.format
      and question.mode == (@round else :nearest)
      and (question.value is none) == (@check is none)
  }
}

// Prints the digits of a constant, cut off and not rounded, or its correctly rounded float.
data Options {
  digits: DigitCount?,  // how many digits to print after the point, 100 by default
  plus: cli.AnyText?,  // a fraction to add to the result, such as -3 or 22/7 (default 0)
  float: Text?,  // print a float: binary32, binary64, binary128 or N bits
  round: Mode?,  // how to round the float, to the nearest by default
  check: cli.AnyText?,  // a library's answer to check, or - for standard input
  max_extra_digits: ExtraDigitCount = 10_000,  // how much precision to add at a boundary
  quiet: Bool,  // leave out each stage's time and memory
  command: Command,
}
  where digits is none or float is none, "-d can't be used with --float",
    round is none or float is not none, "--round needs --float",
    check is none or float is not none, "--check needs --float"

type Command =
  | pi                   // the ratio of a circle's circumference to its diameter
  | e                    // the base of natural logarithms
  | series(Description)  // the sum of weight(n) * term(n), for n = 0, 1, 2 and so on

data Description {
  ratio: cli.AnyText,    // term(n) / term(n - 1), such as "n/(4n+2)"
  first: cli.AnyText?,   // term(0), such as "2/3" (default 1)
  weight: cli.AnyText?,  // a polynomial in n (default 1)
}

type DigitCount = Int where 0 <= it <= max_digits
type ExtraDigitCount = Int where 1 <= it <= max_digits

Options is cli.Cli {
  digits as "-d --digits N",
  plus as "--plus FRACTION",
  float as "--float FORMAT",
  round as "--round MODE",
  check as "--check VALUE",
  max_extra_digits as "--max-extra-digits N",
  quiet as "-q --quiet",
  command as "COMMAND"
}

Description is cli.Cli {
  ratio as "--ratio RATIO", first as "--first FRACTION", weight as "--weight POLYNOMIAL"
}

data BadOption { option: Text, problem: Text }

fn read_formula<T: Owned>(
  option: Str,
  text: Str,
  parse: fn(Str) -> T fails scan.ParseError | TooDeep,
) -> T {
  parse(text) catch e {
    problem = match e {
      scan.ParseError(error) => "{error.message}, at column {error.column}"
      TooDeep(_) => "the parentheses are nested too deeply"
    }

    fail BadOption { option, problem }
  }
}

fn read_fraction(option: Str, text: Str) -> Ratio {
  fraction = read_formula(option, text, formula.parse_ratio)
  if fraction.numerator.degree() > 0 or fraction.denominator.degree() > 0 {
    fail BadOption { option, problem: "it can't depend on n" }
  }

  fraction
}

// This is written as --first is, but it's no term of the series. So a zero denominator is a mistake
// in the option, and what's left is a plain number (see `Series` for why `first` isn't).
fn Options.addend(self) -> Rational {
  fraction = read_fraction("--plus", @plus?.text() else "0")
  (above, below) = (fraction.numerator.at(0), fraction.denominator.at(0))
  if below.is_zero() {
    fail BadOption { option: "--plus", problem: "it divides by zero" }
  }

  // Trimming depends on a fraction's terms, so other terms could tip an attempt over a boundary.
  Rational.over(above, below).reduced()
}

fn Description.series(self) -> Series {
  Series {
    first: read_fraction("--first", @first?.text() else "1"),
    ratio: read_formula("--ratio", @ratio.text(), formula.parse_ratio),
    weight: read_formula("--weight", @weight?.text() else "1", formula.parse_polynomial),
  }
}

fn read_value(argument: Str, format: Format) -> Float {
  text = if argument == "-" { value_from_input() } else { argument }
  literal.parse(text, format) catch mistake {
    fail BadOption { option: "--check", problem: mistake.message }
  }
}

fn value_from_input() -> Text {
  input = io.read_stdin() catch error {
    fail BadOption { option: "--check", problem: "{error.text()}" }
  }

  unicode.trim(input.utf8_lossy())
}

fn Options.goal(self) -> Goal {
  name = @float else return :digits(@digits else 100)
  format = Format.parse(name) else fail BadOption {
    option: "--float",
    problem: "expected binary32, binary64, binary128 or a count of bits from 2 to {max_bits.with_commas()}",
  }

  value: Float? = if @check is some(given) { read_value(given.text(), format) } else { none }
  :float(Question { format, mode: @round else :nearest, value })
}

// The checked value is too high or too low. The answer has been printed by then.
data WrongValue { format: Format }

fn run(options: Options) {
  chosen: Constant = match options.command {
    :pi => :pi
    :e => constant.e
    :series(description) => :sum(description.series())
  }

  total = Total { constant: chosen, addend: options.addend() }
  goal = options.goal()
  var stages = Stages.start()
  extra = ExtraDigits { most: options.max_extra_digits }
  answer = search.compute(total, goal, extra, edit stages)
  io.write_stdout(answer.text)
  io.write_stdout("\n")
  if not options.quiet { io.print_error(report.text(stages.finished)) }
  if answer.finding is some(found) and found.rejects_value() {
    fail WrongValue { format: found.format }
  }
}

// These counts of bits are easily taken for the formats that have them in their names.
fn format_hint(format: Format) -> Text? {
  Format { bits: 32 | 64 | 128, exponents: none } = format else return none
  "--float {format.bits} counts bits of precision. Did you mean binary{format.bits}?"
}

fn undecided_message(undecided: Undecided, options: Options) -> Text {
  subject = if options.float is none { "digits" } else { "answer" }
  limit: Text = match undecided.limit {
    :extra_digits => "--max-extra-digits looks further"
    :fraction_size => "The size limit stopped the search: the next attempt's fraction would have "
      + "over {max_digits.with_commas()} digits"
  }

  "can't settle the {subject}: the sum is within 10^-{undecided.closeness} "
    + "of {undecided.boundary}, and may be exactly that. {limit}"
}

fn complain(message: Str) { Log.line("constants: {system.unquoted_line(message)}") }

fn main() -> u8 {
  options = cli.read<Options>("constants", reject_repeats: true) catch e { return cli.report(e) }
  run(options) catch failure {
    (exit_code, message): (u8, Text?) = match failure {
      Refusal(refusal) => (1, refusal.reason())
      BadOption(bad) => (2, "{bad.option}: {bad.problem}")
      Undecided(undecided) => (3, undecided_message(undecided, options))
      io.Error(error) => (4, "the output is incomplete: {error.text()}")
      WrongValue(wrong) => (5, format_hint(wrong.format))
    }

    if message is some(text) { complain(text) }
    return exit_code
  }

  0
}
