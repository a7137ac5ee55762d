// Shares as a will words them, such as 1/3 or 12.5%.
import decimal
import ./estate { Parts, max_parts }

// A fraction from 0 to 1, in its lowest terms.
pub type Share { pub readonly numerator: Int, pub readonly denominator: Int }
  where 0 <= numerator <= denominator, denominator >= 1

const percent_places = 16

pub fn Share.of(numerator: Int, denominator: Int) -> Share? {
  if denominator < 1 or numerator < 0 or numerator > denominator { return none }
  common = numerator.gcd(denominator)
  Share { numerator: numerator / common, denominator: denominator / common }
}

fn parse(text: Str) -> Share? {
  if text.trim().strip_suffix("%") is some(percent) {
    return Share.of(
      try decimal.read(percent.trim(), percent_places),
      100 * Int(10).pow(percent_places),
    )
  }

  (above, below) = text.cut('/')
  Share.of(try above.trim().to_int(), try (below else "1").trim().to_int())
}

pub Share is Shown {
  fn text(self) -> Text {
    if @denominator == 1 { "{@numerator}" } else { "{@numerator}/{@denominator}" }
  }
}

pub Share is FromText {
  misfit = "must be a share of the whole, such as \"1/3\" or \"12.5%\""
  fn read(text: Str) -> Share? { parse(text) }
}

pub type ShareError =
  | not_whole(parts: Int, out_of: Int)  // The shares add up to this, and not to 1.
  | too_fine                            // Their common denominator is above `max_parts`.

// Puts the shares over their lowest common denominator.
pub fn to_parts(shares: [Share]) -> List<Parts> {
  claim if succeeds {
    result.size == shares.size and 1 <= result.sum() <= max_parts
  }

  // No share is rounded.
  claim if succeeds {
    every at, share in shares {
      result[at] * share.denominator == share.numerator * result.sum()
    }
  }

  var whole: Parts = 1
  for at, share in shares {
    invariant whole >= 1 and every done in shares[..at] { whole % done.denominator == 0 }

    multiple = whole.checked_mul(share.denominator / whole.gcd(share.denominator))
      else fail ShareError.too_fine

    whole = Parts.of(multiple) else fail ShareError.too_fine
  }

  parts = shares.map(share => Parts(share.numerator * (whole / share.denominator)))
  if parts.sum() != whole { fail ShareError.not_whole(parts.sum(), whole) }
  parts
}
