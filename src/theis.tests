import random

// The expected values were summed from the series in 120-digit decimals.
test "the well function is right to 13 digits" {
  for (u, expected) in [
    (1e-25, 56.98741165994961),
    (1e-10, 22.448635265138925),
    (1e-4, 8.633224704574705),
    (0.01, 4.037929576538114),
    (0.1, 1.8229239584193906),
    (0.5, 0.5597735947761608),
    (1.0, 0.21938393439552029),
    (1.999, 0.04896822912861889),
    (2.0, 0.04890051070806112),
    (2.001, 0.04883289378899256),
    (3.0, 0.013048381094197037),
    (5.0, 0.0011482955912753257),
    (10.0, 4.156968929685325e-6),
    (20.0, 9.835525290649882e-11),
    (29.9, 3.3501590530446763e-15),
  ] {
    expect (well_function(u) / expected - 1.0).abs() < 1e-13
  }
}

expect well_function(negligible_u) == 0.0
expect well_function(F64.infinity()) == 0.0

type Argument = F64 where 1e-12 <= it <= 29.0

// Abramowitz and Stegun, 5.1.20.
test "the well function lies between its known bounds" (u: Argument) {
  scaled = u.exp() * well_function(u)
  expect 0.5 * (1.0 + 2.0 / u).ln() < scaled < (1.0 + 1.0 / u).ln()
}

test "side by side, each value is the same to the last bit" (seed: u64) {
  var rng = random.new(seed), us = [0.0; lanes]
  for i in 0..lanes {
    edges = [1e-25, 2.0, 2.0000000000000004, 25.0, negligible_u, F64.infinity()]
    us[i] = if rng.below(4) == 0 {
      edges[rng.below(edges.size)]
    } else {
      0.01 + 35.0 * rng.float().powi(2)
    }
  }

  for i, value in well_functions(us) { expect value == well_function(us[i]) }
}
