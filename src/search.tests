fn last_passing(high: Size, passes: fn(Size) -> Bool) -> Size {
  var search = Search(high)
  while search.guess() is some(guess) { search.narrow(passes(guess)) }
  search.low
}

test "a search finds every answer in a small range" {
  high = each(0..20)
  answer = each(0..=high)
  expect last_passing(high, guess => guess <= answer) == answer
}

test "an answer near the top takes few guesses, and none far below it" {
  high = 1 << 50
  var guesses = List<Int>()
  found = last_passing(high, guess => {
    guesses.push(guess)
    guess <= high - 1000
  })

  expect found == high - 1000
  expect guesses.size <= 22 and guesses.all(guess => guess >= high - 2100)
}
