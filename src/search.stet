// Finds the last number that passes a test, where all the numbers before that one pass too. It's
// expected near the top of the range, so the guesses step down from there in strides that double,
// and then close in by halves.

// The answer is in `low..=high`.
type Search { low: Size, high: Size, stride: Size }
  claim @low <= @high

fn Search.guess(self) -> Size {
  require @low < @high
  claim @low < result <= @high  // So either outcome narrows the range.

  @high - min(@stride, (@high - @low - 1) / 2)
}

fn Search.narrow(edit self, passed: Bool) {
  require @low < @high
  claim @high - @low < old @high - old @low

  // Whichever number is the answer, it stays in the range.
  claim every answer in old @low..=old @high {
    if passed == ((old self).guess() <= answer) { @low <= answer <= @high }
  }

  guess = @guess()
  if passed {
    @low = guess
  } else {
    @stride = 2 * (@high - guess) + 1
    @high = guess - 1
  }
}

// Searches from 0 to `high`. 0 is taken to pass, and isn't tried.
pub fn last_passing<E>(high: Size, passes: fn(Size) -> Bool fails E) -> Size {
  // The answer passes, and the next number doesn't.
  claim if succeeds { result <= high }
  claim if succeeds and result > 0 { passes(result) returns true }
  claim if succeeds and result < high { passes(result + 1) returns false }

  var search = Search { low: 0, high, stride: 0 }
  while search.low < search.high { search.narrow(passes(search.guess())) }
  search.low
}

test "it finds every answer in a small range" {
  high = each(0..20)
  answer = each(0..=high)
  expect last_passing(high, guess => guess <= answer) == answer
}

test "an answer near the top takes few guesses, and none far below it" {
  high = 1 << 50
  var guesses = List<Int>()
  found = last_passing(high, guess => {
    guesses.push(guess)
    guess <= high - 1000
  })

  expect found == high - 1000
  expect guesses.size <= 22 and guesses.all(guess => guess >= high - 2100)
}
