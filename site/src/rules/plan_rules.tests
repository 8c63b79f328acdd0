import ../testing/sketch { asks, picture, sketch }

// These nights are in winter, when the minimum is two.
fn example() -> Books {
  refused: List<Inquiry> = [
    asks("p", 5, 7),
    asks("q", 2, 3),
    asks("r", 2, 5),
    asks("s", 5, 7),
    asks("t", 2, 4, room_type: :sea),
  ]
  Books { calendar: sketch(["AA.bb..", "......."]), refused }
}

fn plan_for(moves: [(Size, Room)], bookings: [(Size, Room)]) -> Plan {
  Plan {
    moves: moves.map(((stay, to)) => Move { stay, to }),
    bookings: bookings.map(((position, room)) => Booking { position, room }),
  }
}

test "a plan's inquiries become the latest bookings, and the others stay refused" {
  plan = plan_for([(1, :clover)], [(2, :fern), (0, :clover), (3, :fern)])
  after = plan.applied_to(example()) else panic("it keeps the rules")
  expect picture(after.calendar, 2, 7) == ["AArrrss", "...bbpp"]
  expect after.calendar.stays.map(it => it.guest) == ["A", "b", "r", "p", "s"]
  expect after.calendar.stays[2..].all(it => it.source == :agency and not it.chose_room)
  expect after.refused.map(it => it.guest) == ["q", "t"]
  expect Plan {}.applied_to(example()) == example()
}

test "a plan that breaks a rule isn't carried out" {
  plan = each(
    plan_for([(0, :clover)], []),              // A chose the room.
    plan_for([], [(2, :fern)]),                // b is in the way.
    plan_for([], [(0, :fern), (3, :fern)]),    // Both want the same nights.
    plan_for([], [(1, :fern)]),                // It's under the minimum.
    plan_for([], [(4, :clover)]),              // It's for a sea view.
    plan_for([], [(0, :fern), (0, :clover)]),  // It's booked twice.
    plan_for([], [(3, :fern), (0, :clover)]),  // They're out of order.
    plan_for([], [(5, :clover)]),              // There's no such inquiry.
  )

  expect plan.applied_to(example()) is none
}
