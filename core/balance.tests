test "copying a clump lowers its need and raises the others', within bounds" {
  var balance = Balance(2)
  balance.record(0)
  expect balance.need(0) < 0.0 and balance.need(1) == -balance.need(0)
  for _ in 0..100 { balance.record(0) }
  expect balance.need(0) == -1.0 and balance.need(1) == 1.0
}
