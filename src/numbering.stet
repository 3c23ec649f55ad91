// Gives equal items the same number, so that later steps compare numbers and not text.

// Returns, for each of `count` items, the index of the first item that equals it.
pub inline fn first_equal<T: Key + Plain>(count: Size, item: fn(Size) -> [T]) -> List<u32> {
  var numbers = List<u32>(), seen = Map<[T], u32>(), guess: Size = 0
  numbers.reserve(count)
  for i in 0..count {
    // In an identical stretch, an item equals the one after the last match, and needs no lookup.
    if guess < i and item(guess) == item(i) {
      numbers.push(numbers[guess])
      guess += 1
    } else {
      number = seen.get_or_insert(item(i), u32(i))
      numbers.push(number)
      guess = Int(number) + 1
    }
  }

  numbers
}
