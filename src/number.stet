// The huge signed integers that the fractions are made of.
part proofs/number

import big { Integer }
import parallel
import ./arithmetic
import ./cells { Cell }
import ./exact { magnitude, has_digits, sign_of, ten_to }
import ./numerals { last_digits }
import ./pieces { Piece, base, chunk_size, digits_per_piece }
import ./product
import ./residue { Residue }

// A value has several forms, so `==` doesn't compare values.
pub type Number { pub readonly pieces: List<Piece>, pub readonly residue: Residue }
  claim pieces.is_trimmed(@pieces)
  claim @residue == residue.of(@pieces)

pub spec fn Number.value(self) -> Int { pieces.value(@pieces) }

// A number that's borrowed, and may be just the top of a longer one.
pub data Span { pieces: [Piece], residue: Residue }

pub spec fn Span.value(self) -> Int { pieces.value(@pieces) }

pub fn Number.of(take list: List<Piece>) -> Number {
  claim result.value() == pieces.value(list)

  list.truncate(pieces.significant(list).size)
  Number { residue: residue.of(list), pieces: list }
}

// Pieces that were worked out in floats come this way. Their residue has to be the one that was
// worked out from the operands', so that a float that wasn't exact stops the program.
pub fn Number.checked(take list: List<Piece>, expected: Residue) -> Number {
  claim result.residue == expected

  number = Number.of(list)
  if number.residue != expected { panic("a number has the wrong residue") }
  number
}

pub fn Number.new(value: i128) -> Number {
  claim result.value() == value

  var list = List<Piece>(), rest = value
  while rest != 0 {
    invariant value == pieces.value(list) + base.power(list.size) * rest

    (carry, piece) = balanced(Int(rest % base))
    proof pieces.pushes(list, piece)
    list.push(piece)
    rest = rest / base + carry
  }

  Number.of(list)
}

pub fn Number.from_integer(value: Integer) -> Number {
  claim result.value() == value.value()

  var list = List<Piece>(), rest = value
  while not rest.is_zero() {
    invariant value.value() == pieces.value(list) + base.power(list.size) * rest.value()

    division = rest.div_rem_truncated(Integer.from_int(base)) else panic("the base isn't zero")
    (carry, piece) = balanced(division.remainder.to_int() else panic("it's below the base"))
    proof pieces.pushes(list, piece)
    list.push(piece)
    rest = division.quotient.add_int(carry)
  }

  Number.of(list)
}

// Returns the carry and the piece that a remainder by the base splits into.
fn balanced(remainder: Int) -> (Int, Piece) {
  carry = if remainder.abs() > base / 2 { remainder.sign() } else { 0 }
  (carry, i32(remainder - carry * base))
}

pub fn Number.size(self) -> Size { @pieces.size }

pub fn Number.byte_size(self) -> Int { 4 * @size() }

pub fn Number.is_zero(self) -> Bool {
  claim result == (@value() == 0)

  proof pieces.top_has_the_sign(@pieces)
  @pieces.is_empty()
}

pub fn Number.is_negative(self) -> Bool {
  claim result == (@value() < 0)

  proof pieces.top_has_the_sign(@pieces)
  (@pieces.last() else 0) < 0
}

pub fn Number.whole(self) -> Span { Span { pieces: @pieces, residue: @residue } }

// Returns the highest `count` pieces. Leaving out the others rounds it, by 0.52 at most.
pub fn Number.leading(self, count: Size) -> Span {
  if count >= @size() { return @whole() }
  top = @pieces.last_items(count)
  Span { pieces: top, residue: residue.of(top) }
}

// Divides by base^count, to within 0.52.
pub fn Number.without_lowest(self, count: Size) -> Number {
  claim 100 * magnitude(@value() - base.power(count) * result.value()) < 52 * base.power(count)

  proof pieces.cuts_at(@pieces, count)
  Number.of(copy @pieces[min(count, @size())..])
}

pub fn Number.digit_count(self) -> Int {
  claim has_digits(@value(), result)

  if @is_zero() { return 0 }

  // The top two pieces decide, unless they're a power of ten that the rest takes something from.
  rest = @pieces[..max(@size() - 2, 0)]
  top = Int(@pieces[rest.size]) + base * Int(@pieces.get(rest.size + 1) else 0)
  head = top.abs() - Int(pieces.sign(rest) == -top.sign())
  head_digits = u64(head).ilog10() + 1
  proof head_decides(@pieces, rest.size, top, head, head_digits)
  rest.size * digits_per_piece + head_digits
}

pub fn Number.write_digits(self, edit digits: [u8]) {
  claim digits == last_digits(magnitude(@value()), digits.size)

  spec whole = magnitude(@value())
  sign = if @is_negative() { -1 } else { 1 }
  count = digits.size / digits_per_piece

  // A piece lends one to those below it if they're negative, and the highest of them that isn't
  // zero tells that.
  var loans = List.filled(count / chunk_size + 2, 0)
  for i in 1..loans.size {
    invariant every j in 0..i {
      loans[j] == loan_at(@pieces, sign, min(j * chunk_size, count))
    }

    proof loan_passes(@pieces, sign, (i - 1) * chunk_size, min(i * chunk_size, count))
    start = min((i - 1) * chunk_size, @size())
    below = sign * pieces.sign(@pieces[start..min(i * chunk_size, count).clamp(start, @size())])
    loans[i] = if below == 0 { loans[i - 1] } else { Int(below < 0) }
  }

  odd = digits.size % digits_per_piece
  var top = [u8(0); digits_per_piece]
  proof rest_is_quotient(@pieces, sign, count)
  write_groups(@pieces[min(count, @size())..], sign, loans[loans.size - 1], edit top)
  digits[..odd].copy_from(top.last_items(odd))
  proof numerals.digits_split(whole / ten_to(digits.size - odd), digits_per_piece - odd, odd)

  // The chunks of pieces are counted from the end of the digits.
  chunks = count.ceil_div(chunk_size)
  bounds = List.filled_by(chunks + 1, i => {
    max(digits.size - (chunks - i) * chunk_size * digits_per_piece, odd)
  })

  spec size = digits.size
  parallel.parts(edit digits, bounds, (i, edit part) => {
    invariant digits[..bounds[i]] == last_digits(whole / ten_to(size - bounds[i]), bounds[i])

    chunk = chunks - 1 - i
    proof {
      rest_is_quotient(@pieces, sign, chunk * chunk_size)
      numerals.digits_split(whole / ten_to(size - bounds[i + 1]), bounds[i], part.size)
      numerals.drops_digits(whole, size - bounds[i + 1], part.size)
    }

    write_groups(@pieces[min(chunk * chunk_size, @size())..], sign, loans[chunk], edit part)
  })
}

// The text of each number below 1,000, with its first digit in the lowest byte.
const three_digits: List<u32> = List.filled_by(1_000, n => {
  u32(n / 100 + n / 10 % 10 * 0x100 + n % 10 * 0x1_0000 + 0x30_3030)
})

fn write_groups(list: [Piece], sign: Int, first_loan: Int, edit digits: [u8]) {
  spec whole = sign * pieces.value(list) - first_loan
  proved require magnitude(sign) == 1,
    0 <= first_loan <= 1,
    whole >= 0,
    digits.size % digits_per_piece == 0
  claim digits == last_digits(whole, digits.size)

  var loan = first_loan
  spec var rest = whole
  count = digits.size / digits_per_piece
  for i in 0..count {
    invariant 0 <= loan <= 1 and rest == sign * pieces.upper(list, i) - loan
    invariant rest == whole / ten_to(digits_per_piece * i)
    invariant digits[digits_per_piece * (count - i)..] == last_digits(whole, digits_per_piece * i)

    signed = sign * (list.get(i) else 0) - loan
    loan = Int(signed < 0)
    group = u32(signed + loan * base)
    proof pieces.upper_step(list, i)
    proof next_group(whole, i)
    write_group(group, edit digits.chunk(count - 1 - i, digits_per_piece))
    spec rest = rest / base
  }
}

inline fn write_group(group: u32, edit text: [u8]) {
  proved require text.size == digits_per_piece, group < base
  claim text == last_digits(group, digits_per_piece)

  (high, low) = (three_digits[group / 1_000], three_digits[group % 1_000])
  text.store_le32(0, high | (low <<% 24))
  text.store_le16(4, u16.wrap(low >> 8))
  proof {
    // Each half of the group is three bytes from the table.
    table_has_digits(group / 1_000)
    table_has_digits(group % 1_000)
    prove text == bytes_of(high) + bytes_of(low)
    numerals.digits_split(group, 3, 3)
    higher_digits_are_ignored(group % 1_000, group / 1_000, 3)
  }
}

pub fn Number.abs(take self) -> Number {
  claim if arithmetic.is_exact() { result.value() == magnitude(@value()) }

  if @is_negative() { @scaled(-1) } else { self }
}

// Returns the sign of |self| - |other|.
pub fn Number.compare_magnitudes(self, other: Number) -> Int {
  claim result == sign_of(magnitude(@value()) - magnitude(other.value()))

  pieces.compare_magnitudes(@pieces, other.pieces)
}

// Multiplies by base^shift, and leaves room for a carry.
pub fn Number.times_base_to(self, shift: Size) -> Number {
  claim result.value() == @value() * base.power(shift)

  var list = pieces.zeros(shift + @size() + 1)
  list[shift..][..@size()].copy_from(@pieces)
  proof {
    pieces.splits_at(list, shift)
    pieces.zeros_are_zero(list[..shift])
    pieces.splits_at(list[shift..], @size())
  }

  Number.of(list)
}

// Adds factor * other * base^shift. The factor is at most a million in magnitude.
pub fn Number.plus(take self, other: Number, factor: Int = 1, shift: Size = 0) -> Number {
  claim result.residue == @residue.plus(other.residue.times(Residue(factor)).times_base_to(shift))

  expected = @residue.plus(other.residue.times(Residue(factor)).times_base_to(shift))
  var list = take @pieces
  list.grow_to(max(list.size, shift + other.size()), 0)
  carry = pieces.add(edit list[shift..], other.pieces, factor)
  Number.checked(with_carry(list, carry), expected)
}

pub fn Number.minus(take self, other: Number) -> Number { @plus(other, factor: -1) }

// The factor is at most a million in magnitude.
pub fn Number.scaled(take self, factor: Int) -> Number {
  claim result.residue == @residue.times(Residue(factor))

  expected = @residue.times(Residue(factor))
  var list = take @pieces
  carry = pieces.scale(edit list, factor)
  Number.checked(with_carry(list, carry), expected)
}

fn with_carry(take list: List<Piece>, take carry: F64) -> List<Piece> {
  while carry != 0.0 {
    (above, kept) = pieces.split(carry)
    list.push(pieces.from_float(kept))
    carry = above
  }

  list
}

pub fn Number.times(self, other: Number) -> Number {
  var no_space = List<Cell>()
  product.multiply(@whole(), other.whole(), edit no_space)
}

// Multiplies by 10^places. If `places` is negative, the result is cut toward zero.
pub fn Number.times_ten_to(take self, places: Int) -> Number {
  count = places.floor_div(digits_per_piece)
  scaled = @scaled(10.pow(places.floor_mod(digits_per_piece)))
  if count >= 0 { return scaled.times_base_to(count) }

  sign = pieces.sign(scaled.pieces)
  was_rounded_away = pieces.sign(scaled.pieces.first_items(-count)) == -sign
  scaled.without_lowest(-count).minus(Number(if was_rounded_away { sign } else { 0 }))
}
