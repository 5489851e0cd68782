import ./tests/support/helpers { each_fade }

fn day(text: Str) -> Date { Date.parse(text) else panic("that's a date") }

test "each fade gives half credit at its distance" {
  fade = each_fade(200.0)
  expect at_most(1700.0, 1500.0, fade) == 0.5 and at_most(1500.0, 1500.0, fade) == 1
  expect at_least(1300.0, 1500.0, fade) == 0.5 and at_least(9000.0, 1500.0, fade) == 1
  expect near(each(1300.0, 1700.0), 1500.0, fade) == 0.5
  expect between(-200.0, 0.0, 10.0, fade) == 0.5 and between(5.0, 0.0, 10.0, fade) == 1
}

test "the fades differ before and after that distance" {
  misses = [5.0, 20.0, 30.0]
  expect misses.map(miss => near(miss, 0.0, :linear(10.0))) == [0.75, 0, 0]
  expect misses.map(miss => near(miss, 0.0, :exponential(10.0))) == [0.707107, 0.25, 0.125]
  expect misses.map(miss => near(miss, 0.0, :bell(10.0))) == [0.840896, 0.0625, 0.001953]
}

test "the slightest miss is short of full credit" (fade: Fade) {
  expect at_most(1500.0.nextafter(2000.0), 1500.0, fade) < 1
}

test "a further miss never gets more credit" (a: F64, b: F64, limit: F64, fade: Fade) {
  if a.is_nan() or b.is_nan() or limit.is_nan() { return }
  expect at_most(max(a, b), limit, fade) <= at_most(min(a, b), limit, fade)
  expect at_least(min(a, b), limit, fade) <= at_least(max(a, b), limit, fade)
}

test "on either side of a range, a further miss never gets more credit" (
  values: [F64; 6],
  fade: Fade,
) {
  if values.any(value => value.is_nan()) { return }
  [far_below, below, low, high, above, far_above] = values.sorted() else panic("there are six")
  expect between(far_below, low, high, fade) <= between(below, low, high, fade)
  expect between(far_above, low, high, fade) <= between(above, low, high, fade)
  expect near(far_below, low, fade) <= near(below, low, fade)
  expect near(far_above, high, fade) <= near(above, high, fade)
}

// Generated floats are seldom where a curve is still falling, so the next two tests walk along it.
test "each step away from a number loses credit or keeps it, the same on both sides" {
  fade = each_fade(each(0.5, 7.0, 90.0))
  var nearer: Score = 1
  for quarters in 1..=8000 {
    miss = F64(quarters) / 4.0
    credit = at_most(10.0 + miss, 10.0, fade)
    expect credit <= nearer
    expect at_least(10.0 - miss, 10.0, fade) == credit
    expect near(10.0 - miss, 10.0, fade) == credit and near(10.0 + miss, 10.0, fade) == credit
    expect between(-5.0 - miss, -5.0, 10.0, fade) == credit
    expect between(10.0 + miss, -5.0, 10.0, fade) == credit
    nearer = credit
  }

  expect nearer == 0
}

test "each day away from a date loses credit or keeps it, as a number would" {
  fade = each_fade(each(0.5, 7.0, 90.0))
  (first, last) = (day("2028-02-20"), day("2028-02-25"))
  var nearer: Score = 1
  for days in 0..=2000 {
    early = first.plus_days(-days) else panic("that's a date")
    late = last.plus_days(days) else panic("that's a date")
    credit = on_or_before(late, last, fade)
    expect credit <= nearer and credit == at_most(F64(days), 0.0, fade)
    expect on_or_after(early, first, fade) == credit
    expect near_date(early, first, fade) == credit and near_date(late, last, fade) == credit
    expect between_dates(early, first, last, fade) == credit
    expect between_dates(late, first, last, fade) == credit
    nearer = credit
  }

  expect nearer == 0
}

test "infinities are graded, and NaN isn't" {
  fade = each_fade(1.0)
  expect at_most(F64.infinity(), 5.0, fade) == 0
  expect at_most(F64.infinity(), F64.infinity(), fade) == 1
  expect near(F64.max_value(), -F64.max_value(), fade) == 0
  expect at_most(F64.nan(), 5.0, fade) fails :not_a_number
  expect at_least(5.0, F64.nan(), fade) fails :not_a_number
  expect between(5.0, 9.0, 1.0, fade) fails :backward_range
}

test "dates fade by the day" {
  (first, last) = (day("2028-02-20"), day("2028-02-25"))
  fade = Fade.linear(5.0)
  expect on_or_before(day("2028-03-01"), last, fade) == 0.5
  expect on_or_before(each(first, last), last, fade) == 1
  expect on_or_after(day("2028-02-19"), first, fade) == 0.9
  expect on_or_after(each(first, last), first, fade) == 1
  expect near_date(each(day("2028-02-18"), day("2028-02-22")), first, fade) == 0.8
  expect near_date(day("9999-12-31"), first, fade) == 0
  expect between_dates(day("2028-02-22"), first, last, fade) == 1
  expect between_dates(each(day("2028-02-19"), day("2028-02-26")), first, last, fade) == 0.9
  expect between_dates(first, last, first, fade) fails :backward_range
}

fn tenth_of(target: F64) -> F64 { target * 0.1 }

test "a distance of 0 is a sharp edge" {
  // A float's 0 has a sign, and a miss over the negative one is minus infinity.
  fade = each_fade(tenth_of(each(0.0, -0.0)))
  expect near(0.0, 0.0, fade) == 1 and near(each(0.000001, -1.0), 0.0, fade) == 0
  expect between(each(1.0, 2.0), 1.0, 2.0, fade) == 1
  expect between(each(2.5, F64.infinity()), 1.0, 2.0, fade) == 0
  expect between(F64.nan(), 1.0, 2.0, fade) fails :not_a_number
  expect between(1.5, 2.0, 1.0, fade) fails :backward_range
  expect on_or_before(day("2027-03-01"), day("2027-03-01"), fade) == 1
  expect on_or_before(day("2027-03-02"), day("2027-03-01"), fade) == 0
}

// These draw plain floats, since a generated Fade only has what its type lets in.
test "the check accepts just the distances that are finite and not negative" (drawn: F64) {
  distance = each(drawn, 0.0, -0.0, 2.0, -1.0, F64.nan(), F64.infinity())
  expect (Distance.of(distance) is not none) == (distance.is_finite() and distance >= 0.0)
}

test "any allowed distance gives full credit to just the values in range" (
  drawn: F64,
  values: [F64; 3],
) {
  distance = each(drawn.abs(), 0.0, -0.0, 0.0.nextafter(1.0), F64.max_value())
  if not distance.is_finite() or values.any(value => value.is_nan()) { return }

  fade = each_fade(distance)
  (low, high) = (min(values[0], values[1]), max(values[0], values[1]))
  for value in [values[2], low, high, low.nextafter(-F64.infinity()), F64.infinity()] {
    credit = between(value, low, high, fade)
    expect (credit == 1) == (low <= value <= high)
    expect distance > 0.0 or credit == 0 or credit == 1
  }
}
