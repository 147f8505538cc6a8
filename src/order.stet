// The order of a log's generations. That's the order of their numbers, except where the server
// learned of a file only after a newer one.
import ./values { Number }

// Returns the numbers 1 to `count`, oldest first. `comes_before` maps each late generation to the
// one with a lower number that it was put just in front of.
pub fn oldest_first(count: Size, comes_before: Map<Number, Number>) -> List<Number> {
  // A linked list from the newest back, which begins at index 0.
  var previous = List<Number?>.filled(count + 1, none)
  for number in 1..=count {
    next: Size = comes_before.get(number) else 0
    previous[number] = previous[next]
    previous[next] = number
  }

  var numbers = List<Number>(), cursor = previous[0]
  while cursor is some(number) {
    numbers.push(number)
    cursor = previous[number]
  }

  numbers.reversed()
}

test "the order of generations is that of inserting each into a plain list" (places: List<u8?>) {
  var model = List<Number>(), comes_before = Map<Number, Number>()
  for index, place in places {
    if place is some(at) and at < model.size {
      comes_before[index + 1] = model[at]
      model.insert(at, index + 1)
    } else {
      model.push(index + 1)
    }
  }

  expect oldest_first(places.size, comes_before) == model
}
