// Lemmas about sums, which know nothing of the game.

pub spec fn has_no_repeats(numbers: [Int]) -> Bool {
  every later in 0..numbers.size {
    every earlier in 0..later { numbers[earlier] != numbers[later] }
  }
}

// If every term but one is zero, the sum is that term.
pub proof fn sum_of_one_term(numbers: [Int], only: Int, term: Int) {
  require has_no_repeats(numbers)
  claim numbers.sum(number => term_if(number == only, term)) == term_if(numbers.has(only), term)

  if numbers.size > 0 { sum_of_one_term(numbers[..numbers.size - 1], only, term) }
}

pub spec fn term_if(is_counted: Bool, term: Int) -> Int {
  if is_counted { term } else { 0 }
}

pub proof fn range_has(count: Int, number: Int) {
  require 0 <= number < count
  claim range_list(0, count).has(number)
}
