// These tests run the real main on a simulated machine.
import server/scenarios { CommandResult, run_command, start_command, write_file }

fn with_tool(scene: fn()) { scenarios.run(main, autostart: false, scene) }

// The answer is one line, of digits or a float.
fn expect_answer(arguments: Str, answer: Str) {
  expect run_command("{arguments} -q") == CommandResult { stdout: "{answer}\n" }
}

fn expect_check(arguments: Str, exit_code: u8, first: Str, second: Str, input: Str = "") {
  expect run_command("{arguments} -q", input)
    == CommandResult { exit_code, stdout: "{first}\n{second}\n" }
}

fn expect_complaint(arguments: Str, exit_code: u8, message: Str) {
  expect run_command(arguments) == CommandResult { exit_code, stderr: "constants: {message}\n" }
}

fn expect_repeat(arguments: Str, option: Str) {
  expect_complaint(arguments, 2, "{option} was given twice (see --help)")
}

fn stage_names(arguments: Str) -> Text {
  run_command(arguments).stderr.lines().map(line => line.cut(' ').0).join(" ")
}

// ---- Digits

test "built-in and described series print their digits" with scenarios {
  with_tool(() => {
    expect_answer("pi --digits 4", "3.1415")
    expect_answer("e -d 10", "2.7182818284")
    expect_answer("series --ratio -1/n -d 10", "0.3678794411")
    expect_answer("series --first 3/4 --ratio -n/(8n+4) -d 20", "0.69314718055994530941")
    expect_answer("series --ratio 1/n --weight -n^2 -d 10", "-5.4365636569")
    expect_answer(
      "series -d 60 --first 1/64 --ratio -n^5/(32(2n+1)^5) --weight 205n^2+250n+77",
      "1.202056903159594285399738161511449990764986292340498881792271",
    )
    expect run_command("e").stdout.size == 103
  })
}

test "there are 100 places unless others are asked for" with scenarios {
  with_tool(() => {
    expect_answer(
      "e",
      "2.7182818284590452353602874713526624977572470936999595749669676277240766303535475945713821785251664274",
    )
  })
}

test "a negative sum keeps its sign, even if every digit is 0" with scenarios {
  with_tool(() => expect_answer("series -d 5 --first -1/10^90 --ratio 1/n", "-0.00000"))
}

test "terms that fade and then grow again are in the digits" with scenarios {
  with_tool(() => expect_answer("series -d 25 --ratio 40/(2n-201)", "0.8328713549299126934808750"))
}

test "an exponent ends at its last digit, and never depends on n" with scenarios {
  with_tool(() => {
    expect_answer("series -d 10 --ratio 1/(2^2n)", "1.2840254166")
    expect_answer("series -d 10 --ratio 10^90/(10^90n)", "2.7182818284")
    expect_answer("series -d 10 --ratio 4/n", "54.5981500331")
    expect_answer("series -d 10 --ratio 1/4", "1.3333333333")
    expect_complaint(
      "series --ratio {each("1/4^n", "1/2^(2n)")}",
      2,
      "--ratio: expected an exponent from 0 to 332, at column 5",
    )
  })
}

// ---- Floats, and checking a value

test "a float is printed in place of the digits" with scenarios {
  with_tool(() => {
    expect_answer("pi --float binary64", "0x1.921fb54442d18p+1")
    expect_answer("pi --float binary128", "0x1.921fb54442d18469898cc51701b8p+1")
    expect_answer("pi --float 2 --round up", "0x1p+2")
    expect_answer("series --ratio -1000/n --float 53", "0x1.3c4219e418954p-1443")
    expect_answer("series --first -1 --ratio -1000/n --float binary64", "-0x0p+0")
    expect_answer("series --first -1 --ratio 1000/n --float binary64", "-inf")
  })
}

test "a library's answer gets a verdict and an error" with scenarios {
  with_tool(() => {
    expect_check(
      "pi --float binary64 --check 3.141592653589793",
      0,
      "0x1.921fb54442d18p+1",
      "correct, 0.276 ulp",
    )
    expect_check(
      "series --first -1 --ratio -740/n --float binary64 --round down --check -0x0.0000000000053p-1022",
      5,
      "-0x1.54p-1068",
      "too high, 1.781 ulp",
    )
    expect_check(
      "series --first 16777217/2 --ratio 1/2 --float binary32 --check 16777218",
      5,
      "0x1p+24",
      "too high, 0.500 ulp",
    )
    expect_check(
      "series --ratio (n+1)/(2n) --float binary128 --check 4",
      0,
      "0x1p+2",
      "correct, 0.000 ulp",
    )
    expect_check(
      "series --ratio 1000/n --float binary64 --round zero --check inf",
      5,
      "0x1.fffffffffffffp+1023",
      "too high",
    )
    expect_check(
      "series --first -1 --ratio 99/n --float binary32 --check -inf",
      0,
      "-inf",
      "correct",
    )
  })
}

test "a value is read from standard input, and rounded to the nearest in any mode" with scenarios {
  with_tool(() => {
    input = each("2.7182818\n", " \t\r\n2.7182818\r\n\n", "0x1.5bf0a8p+1")
    expect_check(
      "e --float binary32 --round up --check -",
      5,
      "0x1.5bf0aap+1",
      "too low, 0.346 ulp",
      input,
    )
    expect run_command("e --float 53 --check -", "2.5 2.5").exit_code == 2
    expect run_command("e --float 53 --check -", ['2', 0xff]).exit_code == 2
  })
}

test "infinity is read as a library prints it, and printed as inf" with scenarios {
  with_tool(() => {
    huge = "series --ratio 1000/n --float binary64"
    expect_check("{huge} --check Infinity", 0, "inf", "correct")
    expect_check("{huge} --check -INF", 5, "inf", "too low")
    expect_check("{huge} --check -", 0, "inf", "correct", "+Inf\n")
  })
}

test "a value that's blamed under a count of bits gets a hint of the named format" with scenarios {
  with_tool(() => {
    expect run_command("pi -q --float 64 --check 3.141592653589793") == CommandResult {
      exit_code: 5,
      stdout: "0x1.921fb54442d1846ap+1\ntoo low, 1099.769 ulp\n",
      stderr: "constants: --float 64 counts bits of precision. Did you mean binary64?\n",
    }

    expect run_command("pi -q --float 32 --check 3.1415927") == CommandResult {
      exit_code: 5,
      stdout: "0x1.921fb544p+1\ntoo high, 49.869 ulp\n",
      stderr: "constants: --float 32 counts bits of precision. Did you mean binary32?\n",
    }
  })
}

// The sum is 2.
test "the hint comes with just 32, 64 or 128 bits and a wrong value, even with -q" with scenarios {
  with_tool(() => {
    format = each("32", "64", "064", "128", "16", "53", "65", "256", "binary32", "binary128")
    (check, exit_code) = each(("", 0), ("--check 2", 0), ("--check 1", 5), ("--check inf", 5))
    quiet = each("-q", "")
    done = run_command("series --ratio 1/2 --float {format} {check} {quiet}")
    expect done.exit_code == exit_code and done.stdout.starts_with("0x1p+1\n")

    hints = done.stderr.lines().filter(line => line.starts_with("constants:"))
    if exit_code == 5 and format.to_int() is some(bits) and bits is 32 | 64 | 128 {
      expect hints
        == ["constants: --float {bits} counts bits of precision. Did you mean binary{bits}?"]
    } else {
      expect hints.is_empty()
    }
  })
}

test "a run that has no verdict gets no hint" with scenarios {
  with_tool(() => {
    ratio = each("2", "1/x", "(n+1)/(2n) --round up --max-extra-digits 1")
    done = run_command("series --float 64 --check 1 --ratio {ratio}")
    expect done.stdout == "" and done.stderr.lines().size == 1
    expect not done.stderr.contains("binary64")
  })
}

// ---- Adding a fraction

test "a fraction is added to the digits" with scenarios {
  with_tool(() => {
    expect_answer("pi -d 10 --plus -3", "0.1415926535")
    expect_answer("pi -d 10 --plus -22/7", "-0.0012644892")
    expect_answer("--plus -3 e -d 0", "-0")
    expect_answer(
      "series -d 20 --first 3/4 --ratio -n/(8n+4) --plus 10^6",
      "1000000.69314718055994530941",
    )
    expect run_command("--help").stdout.contains("--plus FRACTION")
  })
}

test "the total is what's rounded and checked" with scenarios {
  with_tool(() => {
    expect_answer("pi --plus -3/(-6) --float binary32 --round down", "0x1.d21fb4p+1")
    expect_check(
      "e --plus -1 --float binary64 --check 1.718281828459045",
      5,
      "0x1.b7e151628aed3p+0",
      "too low, 0.651 ulp",
    )

    // This is sin(M_PI), in which all of a binary64's bits cancel.
    expect_answer("pi --plus -884279719003555/2^48 --float binary64", "0x1.1a62633145c07p-53")
  })
}

// With one extra digit, some of these are given up, and then the messages have to agree too.
test "zero changes nothing, and nor does how a fraction is written" with scenarios {
  with_tool(() => {
    constant = each("pi", "series --ratio 1/4", "series --ratio (n+1)/(2n)")
    goal = each("-d 4", "-d 31", "--float 53 --round up --check 4")
    command = "{constant} {goal} -q --max-extra-digits 1"
    for zero in ["0", "-0", "0/(-10^99)"] {
      expect run_command("{command} --plus {zero}") == run_command(command)
    }

    for half in ["-3/(-6)", "2^331/2^332", "(n+1-n)/2"] {
      expect run_command("{command} --plus {half}") == run_command("{command} --plus 1/2")
    }
  })
}

// ---- Series that end or telescope

test "a series that telescopes gets its exact sum, though it ends too" with scenarios {
  with_tool(() => {
    series = "series --ratio (10^9-n)/(2n+2*10^9) --weight 3n+10^9+1"
    expect_answer("{series} -d 5", "2000000000.00000")
    expect_answer("{series} -d 5 --plus -2*10^9", "0.00000")
    expect_check(
      "{series} --float 53 --round up --check 2e9",
      0,
      "0x1.dcd65p+30",
      "correct, 0.000 ulp",
    )
    expect stage_names(series) == "stage telescope divide digits total"
    expect_answer(
      "series --first 1/4 --ratio (3*10^9-n)/(2n+6*10^9) --weight 3n^2+(3*10^9+5)n+2 --float binary64 --round down",
      "0x1.65a0bcp+30",
    )
  })
}

// The ratio tends to 1, where the search for a closed form would divide by zero.
test "a series that ends is summed by its terms unless its ratio tends below 1" with scenarios {
  with_tool(() => {
    expect_answer("series --ratio (n-1)/n --weight n+3 -d 1", "3.0")
    expect stage_names("series --ratio (n-1)/n --weight n+3")
      == "stage bound merge divide digits total"
  })
}

// The ratio tends to -1/2, but only after the terms have grown, at around five billion.
test "an end bounds the tail of a series that telescopes, if it's in reach" with scenarios {
  with_tool(() => {
    below = "(2n-10^10-1)"
    expect_answer("series --ratio (10^9-n)/{below} --weight 3n-11*10^9 -d 0", "-10000000001")
    expect run_command("series --ratio (5*10^9-n)/{below} --weight 3n-15*10^9").exit_code == 1
  })
}

// ---- Boundaries

test "a sum on a boundary prints no digits" with scenarios {
  with_tool(() => {
    expect_complaint(
      "series --ratio (n+1)/(2n) -d 5 --max-extra-digits 30",
      3,
      "can't settle the digits: the sum is within 10^-34 of 4, and may be exactly that. --max-extra-digits looks further",
    )
  })
}

// The terms drop from 1 to 10^-50, and then hardly shrink. So the first attempt needs only a few of
// them, and the second needs billions.
test "a boundary is named even if the next attempt would be too large" with scenarios {
  with_tool(() => {
    expect_complaint(
      "series --ratio (10^8-1)(10^50(n-1)+1)/(10^58n) -d 5",
      3,
      "can't settle the digits: the sum is within 10^-24 of 1, and may be exactly that. The size limit stopped the search: the next attempt's fraction would have over 1,000,000,000 digits",
    )
  })
}

test "a tiny sum needs more extra digits to settle its sign" with scenarios {
  with_tool(() => {
    expect run_command("series -d 5 --ratio -24000/n").exit_code == 3
    expect_answer("series -d 5 --ratio -24000/n --max-extra-digits 11000", "0.00000")
  })
}

test "a series that ends is settled on a boundary, however few extra digits it may use"
    with scenarios {
  with_tool(() => {
    expect_answer("series -d 0 --ratio (6-n)/n --weight n", "80")
    expect_answer(
      "series --ratio (n-2001)/(2n) --float 9 --round down --max-extra-digits 1",
      "0x1p-2000",
    )
  })
}

test "a float's boundary is named in hexadecimal" with scenarios {
  with_tool(() => {
    expect_complaint(
      "series --ratio (n+1)/(2n) --float binary64 --round down",
      3,
      "can't settle the answer: the sum is within 10^-10015 of 0x1p+2, and may be exactly that. --max-extra-digits looks further",
    )
    expect_complaint(
      "series --ratio -1000/n --float 53 --max-extra-digits 400",
      3,
      "can't settle the answer: the sum is within 10^-415 of 0x0p+0, and may be exactly that. --max-extra-digits looks further",
    )
  })
}

// The sum is 4.0625, and an ulp is 1.
test "a boundary of the error holds both lines back, unless the sum is exact" with scenarios {
  with_tool(() => {
    endless = "series --first 65/64 --ratio (n+1)/(2n) --float 3"
    expect_answer(endless, "0x1p+2")
    expect_complaint(
      "{endless} --check 4",
      3,
      "can't settle the answer: the sum is within 10^-10000 of a point 0.0625 ulp from the checked value, and may be exactly that. --max-extra-digits looks further",
    )
    expect_check(
      "series --first 65/32 --ratio 1/2 --float 3 --check 4",
      0,
      "0x1p+2",
      "correct, 0.062 ulp",
    )
  })
}

// The sum is 4.
test "the boundaries are the total's, and not the sum's" with scenarios {
  with_tool(() => {
    expect_answer("series --ratio (n+1)/(2n) --plus 1/3 -d 5", "4.33333")
    expect_complaint(
      "series --ratio (n+1)/(2n) --first 1/3 --plus -7/3 -d 5 --max-extra-digits 30",
      3,
      "can't settle the digits: the sum is within 10^-34 of -1, and may be exactly that. --max-extra-digits looks further",
    )
  })
}

test "an exact sum's total is settled on a boundary" with scenarios {
  with_tool(() => {
    expect_answer("series --ratio 1/4 --plus 2/3 -d 3", "2.000")
    expect_answer("series --ratio 1/4 --plus -4/3 -d 3", "0.000")
    expect_answer("series --ratio 1/4 --plus 2/3 --float 53 --round down", "0x1p+1")
    expect_answer("series --ratio 1/4 --plus -4/3 --float 53 --round down", "0x0p+0")
    expect_answer("series --ratio 1/n --first 0 --plus 1/2^60 --float 2", "0x1p-60")
  })
}

// ---- Series that are refused

test "a series that can't be bounded gets the reason and no digits" with scenarios {
  with_tool(() => {
    expect_complaint("series --ratio 1/(n-7)", 1, "term 7 divides by zero")
    expect_complaint("series -q --first 1/0 --ratio 1/n", 1, "term 0 divides by zero")
    expect_complaint(
      "series --ratio n^2/(n+1)^2",
      1,
      "can't bound the tail: the ratio's magnitude tends to 1, so the series converges too slowly or not at all. The series doesn't end within its first 4,000,000,000 terms",
    )
  })
}

test "a series that ends too late is told so, besides where its ratio tends" with scenarios {
  with_tool(() => {
    (ratio, trend) = each(
      ("(2^32-n)/2^32", "grows without limit"),
      ("2(n-5000000000)/n", "tends to more than 1"),
      ("(n-5000000000)/n", "tends to 1"),
    )

    done = run_command("series -q -d 30 --ratio {ratio}")
    expect done.exit_code == 1 and done.stdout == ""
    expect done.stderr.contains(trend)
    expect done.stderr.contains("doesn't end within its first 4,000,000,000 terms")
  })
}

test "a series that shrinks too slowly is refused, even with a closed form" with scenarios {
  with_tool(() => {
    expect_complaint(
      "series -d 5 --ratio 9999999999/10^10",
      1,
      "can't bound the tail: the terms aren't shown to keep shrinking by a billionth each, from any of the first 4,000,000,000",
    )
  })
}

test "a series is refused if its first attempt would be too large" with scenarios {
  with_tool(() => {
    expect_complaint(
      "series --ratio 999999(n+1)/(1000000n) -d 0",
      1,
      "this needs so many terms that their fraction would have over 1,000,000,000 digits",
    )
  })
}

test "a series that telescopes is still refused if it divides by zero up to its end"
    with scenarios {
  with_tool(() => {
    expect_complaint("series --ratio (9-n)/(2n-18) --weight 3n-26", 1, "term 9 divides by zero")
    expect_answer("series --ratio (9-n)/(2n-20) --weight 3n-28 -d 1", "-20.0")
  })
}

test "a refused series is refused for the same reason with a fraction" with scenarios {
  with_tool(() => {
    series = each("2", "1/(n-7)", "1/2 --first 1/0", "999999(n+1)/(1000000n)")
    refused = run_command("series -q --ratio {series}")
    expect refused.exit_code == 1
    expect run_command("series -q --ratio {series} --plus 1") == refused
    expect run_command("series -q --ratio 2 --plus 1").stderr.contains("more than 1")
  })
}

// ---- Bad options

test "a mistake in a formula names its option" with scenarios {
  with_tool(() => {
    expect_complaint(
      "series --ratio 1/x",
      2,
      "--ratio: expected a whole number, n or (, at column 3",
    )
    expect_complaint("series --ratio 1/n --first n", 2, "--first: it can't depend on n")
    expect_complaint(
      "series --ratio 1/n --weight 1/n",
      2,
      "--weight: a polynomial can't have a /, at column 2",
    )
    expect_complaint(
      "series --ratio {"(".repeat(101)}",
      2,
      "--ratio: the parentheses are nested too deeply",
    )
    expect run_command(each("", "tau", "series", "e -d -1", "e --max-extra-digits 0")).exit_code
      == 2
  })
}

test "a mistake in a float's options is found before the series is looked at" with scenarios {
  with_tool(() => {
    (options, message) = each(
      ("--float 53 -d 100", "-d can't be used with --float"),
      ("--round nearest", "--round needs --float"),
      ("--float 53 --round away", "--round has to be one of"),
      ("--float binary16", "--float: expected binary32, binary64, binary128 or a count of bits"),
      ("--check 1", "--check needs --float"),
      ("--float 53 --check nan", "--check: expected a decimal, a hexadecimal float or inf"),
      ("--float 53 --check -", "--check: expected a decimal"),
      ("--float 53 --check 1e-10000001", "--check: the exponent has to be from"),
      ("--float 2 --check 0x1.4p0", "--check: a hexadecimal float has to fit the format exactly"),
      ("--float 10000001", "from 2 to 10,000,000"),
    )

    done = run_command("series --ratio 2 {options}")
    expect done.exit_code == 2 and done.stdout == ""
    expect done.stderr.contains(message)
    expect run_command("series --ratio 2 --float 53").exit_code == 1
  })
}

test "a float's raw bits aren't taken for a whole number" with scenarios {
  with_tool(() => {
    expect_complaint(
      "pi -q --float binary64 --check 0x40490fdb",
      2,
      "--check: the exponent is missing: a hexadecimal float needs one, as in 0x1.8p+1",
    )
  })
}

test "a mistake in the fraction is found before the series is looked at" with scenarios {
  with_tool(() => {
    (fraction, problem) = each(
      ("1/0", "it divides by zero"),
      ("0/(3-3)", "it divides by zero"),
      ("n", "it can't depend on n"),
      ("1/n", "it can't depend on n"),
      ("0.5", "write a fraction in place of a decimal point, at column 2"),
      ("-", "expected a whole number, n or (, at column 2"),
      ("10^100", "a coefficient has more than 100 digits, at column 7"),
    )

    command = each("e -q", "series --ratio 2")
    expect_complaint("{command} --plus {fraction}", 2, "--plus: {problem}")
  })
}

test "a second value for an option is refused, and doesn't replace the first" with scenarios {
  with_tool(() => {
    expect_repeat("pi -q -d 5 --plus -3 --plus 1/2", "--plus")
    expect_repeat("pi -q --float binary64 --check 3 --check 3.141592653589793", "--check")
    expect_repeat("series -q -d 10 --ratio 1/n --ratio 1/n", "--ratio")
    expect_repeat(each("pi -d 5 --digits 5", "--digits=5 pi -qd6"), "--digits")
  })
}

// Each value is the option's default, where it has one.
test "no option takes even the same value twice, on either side of the command" with scenarios {
  with_tool(() => {
    (command, option, value) = each(
      ("pi", "--digits", "100"),
      ("pi", "--plus", "0"),
      ("pi", "--float", "53"),
      ("pi --float 53", "--round", "nearest"),
      ("pi --float 2", "--check", "3"),
      ("series --ratio 1/n", "--max-extra-digits", "10000"),
    )

    given = "{option} {value}"
    expect run_command("{given} {command}").exit_code == 0
    expect_repeat("{given} {given} {command}", option)
    expect_repeat("{given} {command} {given}", option)
    expect_repeat("{command} {given} {given}", option)
  })
}

test "nor is any part of a series given twice" with scenarios {
  with_tool(() => {
    option = each("--ratio", "--first", "--weight")
    expect_repeat("series --ratio 1/n --first 1 --weight 1 {option} 1", option)
  })
}

test "-q may be repeated, since it takes no value" with scenarios {
  with_tool(() => expect_answer("-qq pi --quiet -d 4", "3.1415"))
}

// ---- The report, and lost output

test "the report has every stage, and again after precision is added" with scenarios {
  with_tool(() => {
    expect stage_names("pi") == "stage bound merge root divide digits total"
    expect stage_names("series --ratio 1/(10^50n) -d 5")
      == "stage bound merge divide digits bound merge divide digits total"
  })
}

test "the report has the rounding as a stage of each attempt" with scenarios {
  with_tool(() => {
    expect stage_names("pi --float 53") == "stage bound merge root divide round total"
    expect stage_names("series --ratio 1/(10^50n) --float 9 --round up")
      == "stage bound merge divide round bound merge divide round total"
  })
}

test "the report comes with a wrong value too" with scenarios {
  with_tool(() => {
    expect stage_names("e --float 53 --check 3") == "stage bound merge divide round total"
  })
}

test "adding a fraction takes no more stages or terms" with scenarios {
  with_tool(() => {
    (command, fraction) = (each("pi", "e --float 53"), each("-3", "10^99", "1/3^209"))
    expect stage_names("{command} --plus {fraction}") == stage_names(command)
    expect run_command("{command} --plus {fraction}").stderr.lines()[1].words().list().last_items(2)
      == run_command(command).stderr.lines()[1].words().list().last_items(2)
  })
}

test "the report shows the memory that's held, just before the peak" with scenarios {
  with_tool(() => {
    write_file("/proc/self/status", "VmHWM:\t 205000 kB\nVmRSS:\t 100000 kB\n")
    done = run_command("pi -d 10")
    expect done.stdout == "3.1415926535\n"
    expect done.stderr.contains("    held  peak memory")
    expect done.stderr.count("102.4 MB     209.9 MB") == 5
  })
}

test "memory is unknown if the system won't say" with scenarios {
  with_tool(() => {
    expect run_command("pi -d 10").stderr.count("unknown      unknown") == 5
  })
}

test "lost output isn't taken for success" with scenarios {
  with_tool(() => {
    process = start_command(each("e", "e --float 53 --check 3"))
    process.close_output()
    expect process.wait_for_exit(1m) == 4
  })
}
