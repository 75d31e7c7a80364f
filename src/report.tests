table Example | chance: F64        | shown: Str {
  zero        | 0.0                | "<0.1%"
  tiny        | 0.00099            | "<0.1%"
  least       | 0.001              | "0.1%"
  third       | 1.0 / 3.0          | "33.3%"
  most        | 0.999              | "99.9%"
  nearly      | 0.9996             | ">99.9%"
  one         | 1.0                | ">99.9%"
  rounded_up  | 1.0000000000000002 | ">99.9%"
}

test "what's only possible is never rounded to 0% or 100%" {
  example = each(Example.all)
  expect label(Odds { verdict: :possible, chance: example.chance }) == example.shown
}

expect label(Odds { verdict: :certain, chance: 0.9999999999999998 }) == "certain"
expect label(Odds { verdict: :impossible, chance: 0.0 }) == "impossible"
