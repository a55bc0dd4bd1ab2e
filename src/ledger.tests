import ./fixtures { made }

test "a slowed or waiting task is owed, and a blocked one isn't" {
  var ledger = Ledger(4)
  ledger.settle([true, true, true, false], [made(0, 900), made(1, 300)])
  expect ledger.owed == [-500, 100, 400, 0]
}

test "a debt outlasts a wait for input" {
  var ledger = Ledger(2)
  ledger.settle([true, true], [made(0, 900), made(1, 300)])
  ledger.settle([true, false], [made(0, 1000)])
  ledger.settle([false, false], [])
  expect ledger.owed == [-300, 300]
}

test "rounding loses nothing" {
  var ledger = Ledger(3)
  for task in 0..3 { ledger.settle([true; 3], [made(u32(task), 1000)]) }
  expect ledger.owed == [0, 0, 0]
}

test "what didn't divide among many tasks isn't owed to one that comes after them" {
  var ledger = Ledger(1002)
  ledger.settle(List.filled_by(1002, task => task > 0), [made(1, 1000)])
  ledger.settle(List.filled_by(1002, task => task == 0), [made(0, 1000)])
  expect ledger.owed[0] == 0
}
