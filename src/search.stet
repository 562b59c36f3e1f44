// Finds the last number that passes a test, where all the numbers before that one pass too. It's
// expected near the top of the range, so the guesses step down from there in strides that double,
// and then close in by halves.

// The answer is in `low..=high`.
pub type Search { pub readonly low: Size, pub readonly high: Size, stride: Size }
  claim @low <= @high

// Searches from 0 to `high`. 0 is taken to pass, and isn't tried.
pub fn Search.new(high: Size) -> Search { Search { low: 0, high, stride: 0 } }

// Returns the number to try next, or none once `low` is the answer.
pub fn Search.guess(self) -> Size? {
  claim (result is none) == (@low == @high)
  claim if result is some(guess) { @low < guess <= @high }  // So either outcome narrows the range.

  if @low == @high { return none }
  @high - min(@stride, (@high - @low - 1) / 2)
}

pub fn Search.narrow(edit self, passed: Bool) {
  require @low < @high
  claim @high - @low < old @high - old @low

  // Whichever number is the answer, it stays in the range.
  claim (old self).guess() is some(guess) and every answer in old @low..=old @high {
    if passed == (guess <= answer) { @low <= answer <= @high }
  }

  guess = @guess() else panic("the range has more than one number")
  if passed {
    @low = guess
  } else {
    @stride = 2 * (@high - guess) + 1
    @high = guess - 1
  }
}
