// Reads and writes numbers, none of which is ever rounded.
import ./blend { Tolerance }

// Its units are those of `blend.hundred_percent`.
type Percent = Decimal(16)

// Reads a word such as 12.5%.
pub fn read_percent(word: Str) -> Tolerance? {
  percent = try Percent.read(try word.strip_suffix("%"))
  Tolerance.of(percent.units)
}

pub fn percent_text(units: Int) -> Text {
  "{Percent.units(units).text().without_trailing_zeros()}%"
}
