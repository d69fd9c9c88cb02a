import ./samples

fn spelled(layer_count: Size) -> List<Text> { to_test(layer_count).map(samples.spelled) }

test "small stacks have these variations" {
  expect spelled(0) == [""]
  expect spelled(1) == ["0", "-", "+"]
  expect spelled(2) == ["00", "-0", "+0", "0-", "0+", "--", "+-", "-+", "++"]
}

test "every corner is tested once, however many layers there are" {
  layer_count = each(2..=12)
  all = spelled(layer_count)
  tested = all.filter(signs => not signs.has('0'))
  expect tested.all(signs => signs.size == layer_count)
  expect tested.size == Int.pow(2, layer_count) and Set.of(tested).size == tested.size
  expect all.size == 1 + 2 * layer_count + tested.size and Set.of(all).size == all.size
}

test "a copy is off by the whole tolerance, and no layer is thinner than nothing" {
  expect perturbed([10.0, 20.0, 30.0, 1.0], [:thin, :exact, :thick, :thin], 2.5)
    == [7.5, 20.0, 32.5, 0.0]
}
