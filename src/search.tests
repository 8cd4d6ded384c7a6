fn is_at(found: Sample?, expected: F64) -> Bool {
  found is some(sample) and sample.at.is_near(expected, 1e-6) and sample.error.abs() <= precision
}

test "a gentle curve takes a few samples" {
  var count = 0
  found = root(0.0, 20.0, 9.5, at => {
    count += 1
    at - 0.001 * at * at - 10.1
  })

  expect is_at(found, 10.2041242) and count <= 5
}

test "a root is found at an end, beside a flat stretch and beside a cliff" {
  expect is_at(root(3.0, 9.0, 6.0, at => at - 3.0), 3.0)
  expect is_at(root(0.0, 9.0, 0.001, at => min(at - 1.0, 0.001)), 1.0)
  expect is_at(root(0.0, 9.0, 0.01, at => 0.01 - (9.0 - at).sqrt()), 8.9999)
}

test "a root is found beside a collapse, on either side" {
  expect is_at(root(0.0, 9.0, none, at => if at < 4.1 { at * at - 16.0 } else { none }), 4.0)
  expect is_at(root(0.0, 9.0, 6.5, at => if at > 3.9 { at * at / 10.0 - 1.6 } else { none }), 4.0)
}

test "with no root, the search ends with the closest sample" {
  expect root(0.0, 9.0, none, _ => none) is none
  expect root(0.0, 9.0, none, at => if at < 4.0 { at - 5.0 } else { none }) is some(short)
    and -1.1 < short.error < -1.0
  expect root(0.0, 9.0, 2.0, at => if at < 4.0 { -1.0 } else { 2.0 }) is some(jump)
    and jump.error == -1.0
}

fn first_root_of(error_at: fn(F64) -> F64) -> Sample? {
  first_root(Sample { at: 0.0, error: error_at(0.0) }, 9.0, at => error_at(at))
}

test "the first root is found under a peak, however narrow" {
  (peak, reach) = (each(1.0, 5.0, 8.99), each(0.005, 0.5))
  expect is_at(first_root_of(at => reach - (at - peak).abs()), peak - reach)
}

test "the first root is found under a peak that the error rises again after" {
  at_high = each(-0.05, 0.05)
  expect is_at(first_root_of(at => max(0.01 - (at - 8.0).abs(), at_high + 20.0 * (at - 9.0))), 7.99)
}

test "a peak that falls short is the closest sample" {
  expect first_root_of(at => -0.0001 - (at - 8.0).abs()) is some(top) and top.at.is_near(8.0, 1e-5)
}

test "a root is found under a peak when the low end has collapsed" {
  expect is_at(
    root(0.0, 9.0, -1.0, at => if at > 6.0 { min(at - 6.5, 8.0 - at) } else { none }),
    6.5,
  )
}

test "a search beside a collapse stays in its bracket, and stops long before its limit" {
  (peak, height) = (each(0.0, 1.0, 6.75, 8.9), each(-1.0, -0.0002, 0.0, 0.5))
  (collapse, steepness) = (each(0.5, 6.8, 8.0, 8.99), each(0.1, 1.0, 60.0))
  var count = 0
  _ = first_root(Sample { at: 0.0, error: height - steepness * peak }, 9.0, at => {
    count += 1
    expect 0.0 <= at <= 9.0
    if at > collapse { none } else { height - steepness * (at - peak).abs() }
  })

  expect count < max_samples / 2
}
