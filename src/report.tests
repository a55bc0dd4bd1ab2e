test "a row has its own kind's speed, and not its partner's" {
  var learned = Rates()
  learned.record(own: 3, partner: 12, progress: 804, round: 1)
  learned.record(own: 12, partner: 3, progress: 296, round: 1)
  learned.record(own: 12, partner: 12, progress: 450, round: 1)
  expect rates_table(learned).lines() == [
    "      m0v3  m3v0",
    "m0v3     -   80%",
    "m3v0   30%   45%",
  ]
}

test percent {
  1, 8, 1     => "12.5%"
  -3, 2000, 2 => "-0.15%"
  3, 2, 0     => "150%"
}

test lag_text {
  -49.0  => "0.0"
  -51.0  => "-0.1"
  1260.0 => "1.3"
}
