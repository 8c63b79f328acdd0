// Puts stays, verdicts and causes into words.
import ../rules/books { Books }
import ../rules/calendar { Closure, Stay }
import ../rules/gaps { Gap }
import ../rules/inquiries { Verdict }
import ./words

pub fn of_stay(stay: Stay) -> Text {
  chose = if stay.chose_room { ", chose this room" } else { "" }
  "{stay.guest}, {words.stay_dates(stay.span)}, booked {stay.source.phrase}{chose}"
}

pub fn of_closure(closure: Closure) -> Text { "Closed: {closure.reason}" }

pub fn of_verdict(books: Books, verdict: Verdict) -> Text {
  match verdict {
    :fits(shuffle) if shuffle.moves.is_empty() =>
      "{shuffle.room.label} is free, without moving anyone."
    :fits(shuffle) => {
      guests = shuffle.moves.size.with_noun("guest", "guests")
      "Moving {guests} frees {shuffle.room.label} for the whole stay. No smaller shuffle does."
    }
    :too_short(minimum) => {
      "The minimum stay was {words.nights(minimum)}, and no shuffle changes that."
    }
    :full(nights) => {
      dates = if nights.size > 4 {
        "{nights.size} of those nights"
      } else {
        words.listed(nights.map(night => words.date(night)))
      }

      "Every room of this type was sold or closed on {dates}, so no shuffle could have made space."
    }
    :held_by(stays) => {
      guests = words.listed(stays.map(stay => books.calendar.stays[stay].guest))
      "A bed was empty every night, but someone would have had to give up a room that they chose. It would have been enough for {guests} to agree."
    }
    :cut_by_closures => {
      "A bed was empty every night, but closures mean that someone would have had to change rooms in the middle of a stay."
    }
  }
}

pub fn of_gap(books: Books, gap: Gap) -> Text {
  if gap.swap is some(swap) {
    guests = swap.moves.size.with_noun("guest", "guests")
    fewer = swap.nights_freed.with_noun("fewer night", "fewer nights")
    return "Moving {guests} would have closed this gap, and left {fewer} stranded."
  }

  minimum = books.minimums.on(gap.span.first)
  rule = "No simple swap closes it, and it's too short for the {minimum}-night minimum."
  stay = books.calendar.stays[gap.left_by else return "It lies between two closures. {rule}"]
  if gap.cause() == :source {
    "{stay.guest} booked {stay.source.phrase}, on dates that the house had no say in, and left this one night. {rule}"
  } else {
    "It was left when {stay.guest} booked {stay.source.phrase}. {rule}"
  }
}
