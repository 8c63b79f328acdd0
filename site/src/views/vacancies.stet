// What the house did have empty, for an inquiry that no shuffle would have fitted.
import ../rules/house { Room }
import ../rules/inquiries { Inquiry }
import ../state/ledger
import ./words

pub view Vacancies(inquiry: Inquiry) {
  calendar = ledger.books.calendar
  others =
    Room.all.filter(room => calendar.is_free(room, inquiry.span)).map(room => Text(room.label))

  <ol class="vacancies" aria-label="Empty rooms of this type">
    for night in inquiry.span.first..inquiry.span.end {
      count = calendar.empty_rooms(inquiry.room_type, night).size
      <li class.none-left={count == 0}>
        <small>{words.date(night)}</small>
        <b>
          if count == 0 { "full" } else { "{count} empty" }
        </b>
      </li>
    }
  </ol>
  <p>
    if others.is_empty() {
      "No room of another type was free for the whole stay either."
    } else {
      "They could have been offered another type of room: {others.join(" or ")}."
    }
  </p>
}
