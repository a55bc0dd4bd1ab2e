test "rounds count on either thread, a tie goes to the first task, and a round alone is no partner" {
  var partners = Partners()
  partners.add([Pair { first: 1, second: 3 }, Pair { first: 4, second: none }])
  partners.add([Pair { first: 2, second: 3 }, Pair { first: none, second: 0 }])
  partners.add([Pair { first: 3, second: 2 }, Pair { first: 0, second: none }])
  partners.add([Pair { first: 1, second: 0 }, Pair { first: none, second: none }])
  partners.add([Pair { first: 1, second: 2 }, Pair { first: none, second: none }])
  expect partners.most_frequent(5) == [1, 0, 3, 2, none]
}
