fn day(text: Str) -> Date { Date.parse(text) else panic("that's a date") }

test "each fade gives half credit at its distance" {
  fade = each(Fade.linear(200.0), :exponential(200.0), :bell(200.0))
  expect at_most(1700.0, 1500.0, fade) == 0.5 and at_most(1500.0, 1500.0, fade) == 1
  expect at_least(1300.0, 1500.0, fade) == 0.5 and at_least(9000.0, 1500.0, fade) == 1
  expect near(each(1300.0, 1700.0), 1500.0, fade) == 0.5
  expect between(-200.0, 0.0, 10.0, fade) == 0.5 and between(5.0, 0.0, 10.0, fade) == 1
}

test "the fades differ before and after that distance" {
  misses = [5.0, 20.0, 30.0]
  expect misses.map(miss => near(miss, 0.0, :linear(10.0))) == [0.75, 0, 0]
  expect misses.map(miss => near(miss, 0.0, :exponential(10.0))) == [0.707107, 0.25, 0.125]
  expect misses.map(miss => near(miss, 0.0, :bell(10.0))) == [0.840896, 0.0625, 0.001953]
}

test "the slightest miss is short of full credit" (fade: Fade) {
  expect at_most(1500.0.nextafter(2000.0), 1500.0, fade) < 1
}

test "a further miss never gets more credit" (a: F64, b: F64, limit: F64, fade: Fade) {
  if a.is_nan() or b.is_nan() or limit.is_nan() { return }
  expect at_most(max(a, b), limit, fade) <= at_most(min(a, b), limit, fade)
  expect at_least(min(a, b), limit, fade) <= at_least(max(a, b), limit, fade)
}

test "infinities are graded, and NaN isn't" {
  fade = each(Fade.linear(1.0), :exponential(1.0), :bell(1.0))
  expect at_most(F64.infinity(), 5.0, fade) == 0
  expect at_most(F64.infinity(), F64.infinity(), fade) == 1
  expect near(F64.max_value(), -F64.max_value(), fade) == 0
  expect at_most(F64.nan(), 5.0, fade) fails :not_a_number
  expect at_least(5.0, F64.nan(), fade) fails :not_a_number
  expect between(5.0, 9.0, 1.0, fade) fails :backward_range
}

test "dates fade by the day" {
  (first, last) = (day("2028-02-20"), day("2028-02-25"))
  fade = Fade.linear(5.0)
  expect on_or_before(day("2028-03-01"), last, fade) == 0.5
  expect on_or_before(each(first, last), last, fade) == 1
  expect on_or_after(day("2028-02-19"), first, fade) == 0.9
  expect on_or_after(each(first, last), first, fade) == 1
  expect near_date(each(day("2028-02-18"), day("2028-02-22")), first, fade) == 0.8
  expect near_date(day("9999-12-31"), first, fade) == 0
  expect between_dates(day("2028-02-22"), first, last, fade) == 1
  expect between_dates(each(day("2028-02-19"), day("2028-02-26")), first, last, fade) == 0.9
  expect between_dates(first, last, first, fade) fails :backward_range
}
