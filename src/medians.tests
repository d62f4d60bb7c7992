import ./model { model_median }

test "every way to find a median agrees with counting" (first: i8, rest: List<i8>) {
  values = ([first] + rest).map(value => Int(value))
  readings = values.map(value => F64(value))
  found = [of_sorted(readings.sorted_by(reading => reading)), of_many(readings), of_few(readings)]
  expect found.all(median => median == F64(model_median(values)))
}
