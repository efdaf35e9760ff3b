// The percentile that a contract is billed on.

type Percent = Int where 90 <= it <= 99

pub data Percentile { percent: Percent }

pub const lowest = Percentile { percent: 90 }
pub const usual = Percentile { percent: 95 }

// Returns how many of `count` samples come before the one that's billed.
pub fn Percentile.passed_over(self, count: Size) -> Int { count * (100 - @percent) / 100 }

// It reads its own text so that a fraction or a word is told the range too.
pub Percentile is Shown, FromText {
  misfit = "must be a whole number from 90 to 99"

  fn text(self) -> Text { "{@percent}" }

  fn read(text: Str) -> Percentile? { Percentile { percent: try Percent.of(try text.to_int()) } }
}
