import ../rules/mix { Parts }
import ./samples { in_parts }

test "two parts to one get two thirds, to the nearest cell" {
  pipette = in_parts([2, 1, 0, 0, 0])
  expect shares(pipette, 117) == [78, 39, 0, 0, 0]
  expect shares(pipette, 118) == [79, 39, 0, 0, 0]
  expect shares(pipette, 119) == [79, 40, 0, 0, 0]
  expect shares(pipette, 70) == [47, 23, 0, 0, 0]
  expect shares(pipette, 0) == [0, 0, 0, 0, 0]
}

test "the founders that are left over go to those that lost the most in the rounding" {
  pipette = in_parts([1, 2, 4, 8, 16])
  expect shares(pipette, 100) == [3, 6, 13, 26, 52]
  expect shares(pipette, 3) == [0, 0, 0, 1, 2]
}

test "a share that's whole is given exactly" {
  expect shares(Mix.even(), 1425) == [285, 285, 285, 285, 285]
  expect shares(in_parts([10, 5, 10, 10, 10]), 1422) == [316, 158, 316, 316, 316]
}

test "the shares agree with ranking the colors by their losses" (parts: [Parts; 5], count: u16) {
  total = parts.sum()
  if total == 0 { return }
  exact = parts.map(own => own * Int(count))
  left_over = count - exact.sum(share => share / total)
  ranked = [0, 1, 2, 3, 4].sorted_by(place => -(exact[place] % total))
  expect shares(in_parts(parts), count)
    == List.filled_by(5, place => exact[place] / total + Int(ranked[..left_over].has(place)))
}
