fn each_hour(volume: Volume) -> Hourly { List.filled(hours, volume) }

test "a reservoir that runs dry passes on only what flows in" {
  operation = operate(1000, 100, each_hour(10), each_hour(50))
  expect operation.released[..5] == [50, 50, 30, 10, 10]
  expect operation.stored[..5] == [100, 60, 20, 0, 0]
  expect operation.spilled.sum() == 0
}

test "a reservoir that fills spills what it can't release" {
  operation = operate(100, 30, each_hour(50), each_hour(10))
  expect operation.stored[..4] == [30, 70, 100, 100]
  expect operation.spilled[..4] == [0, 10, 40, 40]
  expect operation.released == each_hour(10)
}
