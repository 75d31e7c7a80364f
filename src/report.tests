import ./odds { Odds }
import ./rounding

table Example | chance: F64        | shown: Str {
  zero        | 0.0                | "<0.1%"
  tiny        | 0.00099            | "<0.1%"
  least       | 0.001              | "0.1%"
  third       | 1.0 / 3.0          | "33.3%"
  most        | 0.999              | "99.9%"
  nearly      | 0.9996             | ">99.9%"
  one         | 1.0                | ">99.9%"
  rounded_up  | 1.0000000000000002 | ">99.9%"
}

fn label(found: Odds) -> Text {
  var out = [u8(0); label_size]
  chance = rounding.to_twelve_places(found.chance)
  entry = Entry { chance, verdict: found.verdict, subject: 0, detail: 0 }
  expect put_label(edit out, 0, entry) == label_size
  out.utf8_lossy().trim()
}

test "what's only possible is never rounded to 0% or 100%" {
  example = each(Example.all)
  expect label(Odds { verdict: :possible, chance: example.chance }) == example.shown
}

expect label(Odds { verdict: :certain, chance: 0.9999999999999998 }) == "certain"
expect label(Odds { verdict: :impossible, chance: 0.0 }) == "impossible"

test "a half goes up, even with a rounding error, and anything less goes down" {
  for tenths in 1..999 {
    half = (F64(tenths) + 0.5) / 1000.0
    for chance in [half.nextafter(0.0), half, half.nextafter(1.0)] {
      expect label(Odds { verdict: :possible, chance }) == "{(F64(tenths + 1) / 10.0).to_fixed(1)}%"
    }

    expect label(Odds { verdict: :possible, chance: half - 1e-12 })
      == "{(F64(tenths) / 10.0).to_fixed(1)}%"
  }
}
