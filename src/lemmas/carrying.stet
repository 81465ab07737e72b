// Lemmas which show that adding digits to columns, and then carrying, loses nothing.
import ../specs/exact_total { are_digits, shifted }
import ./totals

// The total of some columns, each of which is worth ten times the one before it.
pub spec fn worth(columns: [Int]) -> Int {
  last = columns.last() else return 0
  worth(columns[..columns.size - 1]) + last * pow10(columns.size - 1)
}

// The number with these digits, from its last to its first, and `carry` in the next column.
pub spec fn with_carry(digits: [u8], carry: Int) -> Int {
  value_of_digits(digits.reversed(), 10) + carry * pow10(digits.size)
}

pub proof fn column_adds_to_worth(columns: [Int], at: Int, step: Int) {
  require 0 <= at < columns.size
  claim worth(columns.with_item_at(at, columns[at] + step)) == worth(columns) + step * pow10(at)

  last = columns.size - 1
  if at < last { column_adds_to_worth(columns[..last], at, step) }
}

pub proof fn last_digit_is_shifted(decimal: [u8], zeros: Int) {
  require zeros >= 0, not decimal.is_empty()

  spec last = decimal[decimal.size - 1]
  spec earlier = decimal[..decimal.size - 1]

  claim shifted(decimal, zeros)
    == if '0' <= last <= '9' {
      shifted(earlier, zeros + 1) + (last - '0') * pow10(zeros)
    } else {
      shifted(earlier, zeros)
    }
}

pub proof fn carrying_keeps_worth(digits: [u8], due: Int) {
  spec more = digits + [u8('0' + due.floor_mod(10))]

  claim with_carry(more, due.floor_div(10)) == with_carry(digits, due)

  totals.first_digit_is_shifted(more.reversed())
  prove more.reversed()[1..] == digits.reversed()
}

pub proof fn carry_has_the_sign(digits: [u8], carry: Int) {
  require are_digits(digits)
  claim (with_carry(digits, carry) < 0) == (carry < 0)
}
