fn speeds(ratings: Ratings) -> List<Speed?> {
  [9, 10, 19, 20, 29, 30, 9999].map(day => ratings.speed_on(Day(day)))
}

fn sample() -> Ratings {
  var ratings = Ratings(Rating { from: 30, speed: 3 })
  ratings.set(Rating { from: 10, speed: 1 })
  ratings.set(Rating { from: 20, speed: 2 })
  ratings
}

test "a rating holds from its day until the next, whichever was entered first" {
  expect speeds(sample()) == [none, 1, 1, 2, 2, 3, 3]
}

test "a correction changes only the days of that rating" {
  var ratings = sample()
  ratings.set(Rating { from: 20, speed: 2.5 })
  expect speeds(ratings) == [none, 1, 1, 2.5, 2.5, 3, 3]
}

test "removing a rating extends the one before it" {
  var ratings = sample()
  expect ratings.remove(10) fails :first_rating
  expect ratings.remove(21) fails :no_such_rating
  ratings.remove(20)
  expect speeds(ratings) == [none, 1, 1, 1, 1, 3, 3]
}
