expect kind_of(0, 25) == 0
expect kind_of(0, 26) == 1
expect kind_of(88, 10) == 12
expect kind_of(100, 100) == 15
expect name_of(kind_of(88, 30)) == "m3v1"

test "a new table knows only what a core to oneself is worth" {
  rates = Rates()
  expect rates.together(3, 12) == 1000
  expect rates.together(3, idle) == 1000
  expect rates.together(idle, idle) == 0
  expect rates.last_seen(3, 12) is none
}

test "the first reading is believed, recent ones are smoothed, and an old estimate gives way" {
  var rates = Rates()
  rates.record(3, 12, 800, 1)
  expect (rates.beside(3, 12), rates.beside(12, 3)) == (800, 500)
  rates.record(3, 12, 720, 9)
  expect rates.beside(3, 12) == 790
  rates.record(3, 12, 590, 18)
  expect rates.beside(3, 12) == 690
  expect rates.last_seen(3, 12) == 18
}

test "an estimate follows a change" (before: Progress, after: Progress) {
  var rates = Rates()
  rates.record(0, 1, before, 1)
  for round in 2..50 { rates.record(0, 1, after, round) }
  expect (rates.beside(0, 1) - after).abs() < 8
}
