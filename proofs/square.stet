// Why the square's marker rests at its nearest point, one side at a time.
part of controls

proof fn rests_across(left: F64, width: F64, x: F64) {
  require left.abs() <= 1e6, 1e-3 <= width <= 1e6, x.abs() <= 1e9

  spec share = (x - left) / width
  spec level = nearest_level(share)

  claim is_nearest_on_side(left, width, x, left + width * fraction(level))

  level_is_nearest(share)
  if x <= left {
    prove level == 0
  } else if x >= left + width {
    prove level == full
  } else {
    prove 0.0 <= share <= 1.000001
    prove (fraction(level) - share).abs() <= 1.0 / 56_000.0
    prove (left + width * share - x).abs() <= width * 1e-6
    prove (left + width * fraction(level) - x).abs() <= width / 50_000.0
  }
}

proof fn rests_upward(top: F64, height: F64, y: F64) {
  require top.abs() <= 1e6, 1e-3 <= height <= 1e6, y.abs() <= 1e9

  spec share = (y - top) / height
  spec level = nearest_level(1.0 - share)

  claim is_nearest_on_side(top, height, y, top + height * fraction(full - level))

  level_is_nearest(1.0 - share)
  if y <= top {
    prove level == full
  } else if y >= top + height {
    prove level == 0
  } else {
    prove 0.0 <= share <= 1.000001
    prove (fraction(full - level) - share).abs() <= 1.0 / 56_000.0
    prove (top + height * share - y).abs() <= height * 1e-6
    prove (top + height * fraction(full - level) - y).abs() <= height / 50_000.0
  }
}

proof fn level_is_nearest(share: F64) {
  claim if share <= 0.0 { nearest_level(share) == 0 }
  claim if share >= 1.0 { nearest_level(share) == full }
  claim if 0.0 <= share <= 1.0 {
    (F64(nearest_level(share)) - share * F64(full)).abs() <= 0.500001
  }
}
