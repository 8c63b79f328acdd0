// Makes up a year by playing out its requests, in the order in which they came, at a desk that
// never moves anyone. The gaps and the refusals are what's left over, and aren't planted.
import random { Rng }
import ./books { Books }
import ./calendar { Calendar, Closure, Stay }
import ./dates { Span }
import ./house { Minimums, Room, RoomType, Source }
import ./inquiries { Inquiry }

const requests_in_year = 680

// This year was picked because it has a long shuffle to show, and a guest who blocks another.
const first_seed = 10

const surnames: List<Text> = """
  Abara Achterberg Adeyemi Alves Amundsen Aziz Bakker Banerjee Baptiste Becker Berg Bianchi Bose
  Brandt Byrne Caruso Castillo Chen Cohen Costa Cruz Dahl Demir Diallo Doyle Duarte Dubois Dunn
  Ekwe Eriksen Evans Falk Farah Ferrari Fischer Flynn Fontaine Garcia Gill Gomes Gupta Haddad
  Hansen Hayashi Holm Horvat Hughes Ibarra Iqbal Ito Ivanova Jansen Joshi Jung Kaplan Kato Keane
  Khan Kim Klein Kovac Kowalski Laine Lam Larsen Leclerc Lindgren Lopes Lund Marin Mbeki Mehta
  Mensah Meyer Moreau Moss Murphy Nagy Nair Nguyen Nolan Novak Oduya Okafor Olsen Ortiz Osei Papas
  Park Patel Perez Petrov Popov Quinn Rahman Rao Reyes Ricci Rossi Roux Ryan Saito Santos Sanz
  Sato Shah Silva Singh Sousa Stone Tan Torres Toth Ueda Usman Vance Varga Vogel Walsh Weber Wolff
  Wong Yang Yilmaz Young Zeller Zhou Zito
  """.words()
  .list()
  .map(word => Text(word))

const closure_reasons: List<Text> = ["Repainting", "Plumbing", "New carpet", "Family visit"]

// The lists of weights go by month, by weekday, and by the number of nights from one.
const month_weights = [6.5, 7.0, 7.0, 8.0, 8.0, 7.5, 8.0, 8.0, 10.0, 9.0, 6.5, 7.5]
const weekday_weights = [1.1, 0.9, 1.0, 1.2, 2.0, 1.5, 1.1]
const length_weights = [0.6, 5.0, 3.5, 2.5, 1.2, 0.4, 2.8]

data Request { inquiry: Inquiry, made_on: Int }

// The year that the page opens with.
pub fn first_year() -> Books { year(first_seed) }

pub fn year(seed: Int) -> Books {
  var rng = random.new(seed)
  var books = Books { calendar: Calendar(), refused: [] }
  for room in Room.all { close_for_a_while(edit rng, edit books.calendar, room) }

  var requests = List<Request>()
  for _ in 0..requests_in_year {
    if request(edit rng, books.minimums) is some(made) { requests.push(made) }
  }

  name_guests(edit rng, edit requests)
  requests.sort_by(it => it.made_on)
  for it in requests { answer(edit rng, edit books, it.inquiry) }

  books.refused.sort_by(inquiry => inquiry.span.first)
  books
}

// Rooms are closed in the quiet months, at either end of the year.
fn close_for_a_while(edit rng: Rng, edit calendar: Calendar, room: Room) {
  for earliest in [5, 305] {
    span = Span.starting(earliest + rng.below(35), 3 + rng.below(7)) else continue
    reason = closure_reasons[rng.below(closure_reasons.size)]
    _ = calendar.close(Closure { reason, room, span })
  }
}

// Names are dealt in order of arrival, so that two guests who share one are weeks apart.
fn name_guests(edit rng: Rng, edit requests: List<Request>) {
  names = rng.sample(surnames, surnames.size)
  requests.sort_by(it => it.inquiry.span.first)
  for i in 0..requests.size { requests[i].inquiry.guest = names[i % names.size] }
}

// Returns a request that has no name yet, or none if it would run past the end of the year.
fn request(edit rng: Rng, minimums: Minimums) -> Request? {
  first = arrival(edit rng)
  wished = 1 + weighted(edit rng, length_weights)

  // Most people stretch a short visit to meet the minimum.
  nights = if rng.chance(0.9) { max(wished, minimums.on(first)) } else { wished }
  source = Source.all[weighted(edit rng, [2.2, 2.6, 4.0, 1.2])]
  inquiry = Inquiry {
    guest: "",
    room_type: Room.all[rng.below(Room.all.size)].room_type,
    span: try Span.starting(first, nights),
    source,
  }

  Request { inquiry, made_on: first - rng.below(longest_notice(source)) }
}

table longest_notice(source: Source) -> Int {
  :phone or :website => 80
  :agency            => 120
  :tour              => 200
}

fn arrival(edit rng: Rng) -> dates.Night {
  loop {
    night = rng.below(dates.nights_in_year)
    by_month = month_weights[dates.date_of(night).month - 1]
    by_weekday = weekday_weights[Int(dates.weekday_of(night))]
    if rng.chance(by_month * by_weekday / 20.0) { return night }
  }
}

fn weighted(edit rng: Rng, weights: [F64]) -> Int {
  rng.weighted(weights) else panic("the weights are positive")
}

// The desk gives out any room that's free. It only hears of a refusal if the guest came to it
// directly, since an outside source simply shows them no rooms.
fn answer(edit rng: Rng, edit books: Books, inquiry: Inquiry) {
  Inquiry { guest, room_type, span, source } = inquiry
  free = room_type.rooms().filter(room => books.calendar.is_free(room, span))
  if span.size() >= books.minimums.on(span.first) and rng.choice(free) is some(room) {
    chose_room = not source.is_outside and rng.chance(0.45)
    _ = books.calendar.book(Stay { guest, room, span, source, chose_room })
  } else if not source.is_outside {
    books.refused.push(inquiry)
  }
}
