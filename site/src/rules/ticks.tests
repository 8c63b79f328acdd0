import ../testing/sketch { asks }

type Action = untick | tick | book | undo

test "copies of an inquiry keep their ticks through bookings and Undo" (actions: List<Action>) {
  twin = asks("n", 0, 2)
  var ticks = Ticks()

  // The model has a tick for each copy, which goes with it when it's booked.
  var listed: List<Bool> = [true, true, true, true]
  var booked = List<Bool>()
  for action in actions {
    refused = List.filled(listed.size, twin)
    match action {
      :untick | :tick => {
        is_ticked = action == :tick
        ticks.set(twin, is_ticked, refused)
        if listed.find(not is_ticked) is some(at) { listed[at] = is_ticked }
      }
      :book if not listed.is_empty() => {
        ticks.put_ticked_last(refused)
        booked.push(listed.remove(listed.find(true) else 0))
      }
      :book => {}
      :undo => if booked.pop() is some(is_ticked) { listed.push(is_ticked) }
    }

    expect ticks.left_out(List.filled(listed.size, twin)).size == listed.count(it => not it)
  }
}

test "of copies that are spread along the list, it's the first that are left out" {
  (twin, other) = (asks("n", 0, 2), asks("o", 0, 2))
  refused = [other, twin, other, twin, twin]
  var ticks = Ticks()
  for inquiry in [twin, twin, other] { ticks.set(inquiry, false, refused) }

  expect ticks.left_out(refused) == [0, 1, 3] and ticks.left_out(refused[1..]) == [0, 1, 2]
}
