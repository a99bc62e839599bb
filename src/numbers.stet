// Reads and writes numbers, none of which is ever rounded.
import ./blend { Percentage, Tolerance }
import ./composition { whole }

// Its units are those of `blend.hundred_percent`.
type Percent = Decimal(16)

// Reads a word such as 12.5%.
pub fn read_percent(word: Str) -> Percentage? {
  percent = try Percent.read(try word.strip_suffix("%"))
  Percentage.of(percent.units)
}

pub fn percent_text(units: Int) -> Text {
  "{Percent.units(units).text().without_trailing_zeros()}%"
}

// Reads a word such as 2% or 5%rel.
pub fn read_tolerance(word: Str) -> Tolerance? {
  if word.strip_suffix("rel") is some(percent) { return :relative(try read_percent(percent)) }
  :points(try read_percent(word))
}

pub fn tolerance_text(tolerance: Tolerance) -> Text {
  match tolerance {
    :points(percentage) => percent_text(percentage)
    :relative(percentage) => "{percent_text(percentage)}rel"
  }
}

// Appends a share as a fraction in its lowest terms, such as 5/16.
pub fn add_fraction(edit out: Text, share: Int) {
  require 0 <= share <= whole

  if share == 0 or share == whole { return out.add_int(share / whole) }
  zeros = u64(share).trailing_zeros()
  out.add("{share >> zeros}/{whole >> zeros}")
}

// Appends a share as a percentage, with all of its digits. A binary fraction's digits always end.
pub fn add_share_percent(edit out: Text, share: Int) {
  require 0 <= share <= whole

  hundredfold = i128(share) * 100
  out.add_int(Int(hundredfold / whole))
  var remainder = u64(hundredfold % whole)
  if remainder > 0 { out.push('.') }
  while remainder > 0 {
    out.add_int(Int(remainder * 10 / whole))
    remainder = remainder * 10 % whole
  }

  out.push('%')
}

// Writes a number of shares as drops, such as 3 5/16.
pub fn drops_text(shares: i128) -> Text {
  full_drops = shares / whole
  remainder = Int(shares % whole)
  if remainder == 0 { return "{full_drops}" }

  var text = if full_drops == 0 { "" } else { "{full_drops} " }
  add_fraction(edit text, remainder)
  text
}
