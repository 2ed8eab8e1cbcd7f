// What three darts can score.

// No three darts add up to one of these.
const impossible_totals = [163, 166, 169, 172, 173, 175, 176, 178, 179]

pub type Total = Int
  where 0 <= it <= 180 and not impossible_totals.has(it), "Three darts can't score that."
