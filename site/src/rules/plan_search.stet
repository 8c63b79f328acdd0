// Looks for the best of all the plans that the choices allow.
//
// Each type of room is planned by itself. Closures and guests who can't be moved are fixed, and the
// other guests and the inquiries are taken in order of arrival. All that matters about the choices
// so far is when each room was last left, so of the attempts that agree on that it keeps only the
// best. No plan is missed, but many overlapping inquiries can make for too many attempts.
import ./books { Books }
import ./calendar { Move, Stay }
import ./choices { Choices, Score }
import ./dates { Night, Span, nights_in_year }
import ./house { Minimums, Room, RoomType, longest_minimum }
import ./plan_rules { Booking, Plan }

// No type has more rooms than this.
const most_rooms = 4

pub data TooCrowded {}

type Party = guest(stay: Size) | inquiry(position: Size)

data Candidate { span: Span, party: Party }

// A room that a candidate could have, if no other has it. `scores` says what that would add to the
// plan, by the number of nights since the last candidate left the room.
data Opening { room: Room, index: Int, scores: List<Score> }

// The rooms that have been handed out, from the latest back. Attempts share their earlier links.
data Link { party: Party, room: Room, earlier: Frozen<Link>? }

// `left_on` has the day on which each room's latest candidate leaves.
data Attempt { left_on: [Int; most_rooms], score: Score, trail: Frozen<Link>? }

// Attempts agree more often if days that can't make a difference are written alike. A room that was
// left `long_ago` or earlier has no nights stranded, and one that this candidate takes counts as
// left on `departure`.
data Horizon { long_ago: Int, departure: Int }

// It fails once it has weighed more than `limit` attempts.
pub fn search(books: Books, choices: Choices, limit: Int) -> Plan fails TooCrowded {
  var plan = Plan {}
  var allowance = limit
  for room_type in RoomType.all {
    var trail = best_attempt(books, choices, room_type, edit allowance).trail
    while trail is some(link) {
      match link.party {
        :inquiry(position) => plan.bookings.push(Booking { position, room: link.room })
        :guest(stay) if books.calendar.stays[stay].room != link.room => {
          plan.moves.push(Move { stay, to: link.room })
        }
        :guest(_) => {}
      }

      trail = copy link.earlier
    }
  }

  plan.moves.sort_by(move => move.stay)
  plan.bookings.sort_by(it => (books.refused[it.position].span.first, it.position))
  plan
}

fn best_attempt(
  books: Books,
  choices: Choices,
  room_type: RoomType,
  edit allowance: Int,
) -> Attempt {
  candidates = candidates_for(books, choices, room_type)
  fixed = room_type.rooms().map(room => fixed_spans(books, choices, room))
  var attempts: List<Attempt> = [Attempt { left_on: [0; most_rooms], score: Score {}, trail: none }]
  for candidate in candidates {
    allowance -= attempts.size
    if allowance < 0 { fail TooCrowded {} }
    openings = openings_for(books, candidate, room_type, fixed)
    horizon = Horizon {
      long_ago: long_before(books.minimums, candidate.span.first),
      departure: latest_alike(books.minimums, candidates, candidate.span.end),
    }

    attempts = extend(attempts, candidate, openings, horizon, choices.closes_gaps)
  }

  var best = attempts.pop() else panic("doing nothing is always allowed")
  for attempt in attempts {
    if attempt.score.beats(best.score, choices.closes_gaps) { best = attempt }
  }

  best
}

// Returns those who may be moved or booked, in order of arrival.
fn candidates_for(books: Books, choices: Choices, room_type: RoomType) -> List<Candidate> {
  var found = List<Candidate>()
  for i, stay in books.calendar.stays {
    if stay.room.room_type == room_type and may_move(choices, stay) {
      found.push(Candidate { span: stay.span, party: :guest(i) })
    }
  }

  // An inquiry for a night that's full would only lead to attempts that come to nothing.
  is_full =
    List.filled_by(nights_in_year, night => books.calendar.empty_rooms(room_type, night).is_empty())
  for position, inquiry in books.refused {
    span = inquiry.span
    if inquiry.room_type != room_type or not choices.period.has(span.first) { continue }
    if span.size() < books.minimums.on(span.first) { continue }
    if is_full[span.first..span.end].has(true) { continue }
    if choices.left_out.has(position) { continue }
    found.push(Candidate { span, party: :inquiry(position) })
  }

  found.sorted_by(it => it.span.first)
}

fn may_move(choices: Choices, stay: Stay) -> Bool {
  not stay.chose_room and choices.period.has(stay.span.first)
}

fn fixed_spans(books: Books, choices: Choices, room: Room) -> List<Span> {
  stays = books.calendar.stays.filter(it => it.room == room and not may_move(choices, it))
  stays.map(it => it.span)
    + books.calendar.closures.filter(it => it.room == room).map(it => it.span)
}

fn openings_for(
  books: Books,
  candidate: Candidate,
  room_type: RoomType,
  fixed: [List<Span>],
) -> List<Opening> {
  Span { first, end } = candidate.span
  var openings = List<Opening>()
  for index, room in room_type.rooms() {
    if fixed[index].any(it => it.overlaps(candidate.span)) { continue }
    opens = fixed[index].map(it => it.end).filter(day => day <= first).max() else 0
    closes = fixed[index].map(it => it.first).filter(day => day >= end).min() else nights_in_year
    score = match candidate.party {
      :guest(stay) => Score { moves: Int(books.calendar.stays[stay].room != room) }
      :inquiry(position) => Score { won: books.refused[position].worth() }
    }

    // The candidate cuts one run of empty nights in two. A later one may cut the second again.
    scores = List.filled_by(longest_minimum + 1, idle => {
      since = max(first - idle, opens)
      stranded = stranded_between(books.minimums, room_type, since, first)
        + stranded_between(books.minimums, room_type, end, closes)
        - stranded_between(books.minimums, room_type, since, closes)
      Score { ..score, stranded }
    })

    openings.push(Opening { room, index, scores })
  }

  openings
}

// A stay that began on the day that's returned, or before it, could meet its minimum by `arrival`.
fn long_before(minimums: Minimums, arrival: Night) -> Int {
  week_before = max(arrival - longest_minimum, 0)
  max(arrival - max(minimums.on(week_before), minimums.on(arrival)), 0)
}

// A room that's left on `day` is of no use until the next candidate arrives. If that's long after,
// it might as well have been left on the later day that's returned.
fn latest_alike(minimums: Minimums, candidates: [Candidate], day: Int) -> Int {
  next = candidates.first_where(it => it.span.first >= day) else return nights_in_year
  max(day, long_before(minimums, next.span.first))
}

// The money that's stranded in a room that's left on one day, and next taken on another.
fn stranded_between(minimums: Minimums, room_type: RoomType, left: Int, taken: Int) -> Int {
  if left == 0 or taken == nights_in_year { return 0 }
  var euros = 0
  for night in left..taken {
    if night + minimums.on(night) <= taken { break }
    euros += house.price(room_type, night)
  }

  euros
}

// Extends each attempt in every way that this candidate allows.
fn extend(
  attempts: [Attempt],
  candidate: Candidate,
  openings: [Opening],
  horizon: Horizon,
  closes_gaps: Bool,
) -> List<Attempt> {
  Candidate { span, party } = candidate
  var best = Map<Int, Attempt>()
  for attempt in attempts {
    var left_on = attempt.left_on
    for edit day in left_on { day = max(day, horizon.long_ago) }

    if party is :inquiry(_) {
      offer(edit best, Attempt { ..attempt, left_on }, closes_gaps)
    }

    for opening in openings {
      idle = span.first - left_on[opening.index]
      if idle < 0 { continue }
      var taken = copy left_on
      taken[opening.index] = horizon.departure
      score = attempt.score.plus(opening.scores[idle])
      trail = Frozen.of(Link { party, room: opening.room, earlier: attempt.trail })
      offer(edit best, Attempt { left_on: taken, score, trail }, closes_gaps)
    }
  }

  best.values()
}

// Keeps an attempt, unless one that's as good leaves the rooms on the same days.
fn offer(edit best: Map<Int, Attempt>, take attempt: Attempt, closes_gaps: Bool) {
  // One number is much quicker to look up than a list of them.
  var key = 0
  for day in attempt.left_on { key = key * (nights_in_year + 1) + day }

  if best.get(key) is some(rival) and not attempt.score.beats(rival.score, closes_gaps) { return }
  best[key] = attempt
}
