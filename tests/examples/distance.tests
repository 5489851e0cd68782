// README.md's check of a computed distance.
import nearmiss/curves { Distance, Score }

data BadTarget {}

fn within_a_tenth(value: F64, target: F64) -> Score {
  distance = Distance.of(target * 0.1) else fail BadTarget {}
  curves.near(value, target, :linear(distance))
}

test "distances of 0 and 2 are accepted" {
  expect within_a_tenth(0.0, 0.0) == 1 and within_a_tenth(0.000001, 0.0) == 0
  expect within_a_tenth(22.0, 20.0) == 0.5
}

test "distances of -1, NaN and infinity are turned down, with no panic" {
  expect within_a_tenth(1.0, each(-10.0, F64.nan(), F64.infinity())) fails BadTarget {}
}
