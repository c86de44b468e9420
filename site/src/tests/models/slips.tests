// A few stray characters, to put in a generated line.
pub table Slip | wording: Str {
  digit        | "0"
  letter       | "a"
  space        | " "
  comma        | ","
  stop         | "."
  hyphen       | "-"
  dash         | "—"
  star         | "*"
  opening      | "("
  closing      | ")"
}

pub type Slips = List<Slip> where it.size <= 3

pub fn typed(slips: [Slip]) -> Text { slips.map(slip => Text(slip.wording)).join("") }
