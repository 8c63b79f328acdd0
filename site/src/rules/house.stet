// The guesthouse: its rooms, its prices, its minimum stays and where its bookings come from.
import ./dates { Night, Season, Span, season_of, weekday_of }

// Rooms of one type are equivalent. A rate is in euros, for a winter weeknight.
pub table RoomType | label: Str      | rate: Int {
  garden           | "Garden double" | 80
  sea              | "Sea view"      | 110
  loft             | "Family loft"   | 140
}

pub table Room | label: Str | room_type: RoomType {
  fern         | "Fern"     | :garden
  clover       | "Clover"   | :garden
  heather      | "Heather"  | :garden
  thyme        | "Thyme"    | :garden
  tern         | "Tern"     | :sea
  puffin       | "Puffin"   | :sea
  curlew       | "Curlew"   | :sea
  hayloft      | "Hayloft"  | :loft
  belfry       | "Belfry"   | :loft
}

// An outside source confirms its bookings by itself, so the house has no say in their dates.
pub table Source | label: Str      | phrase: Str                | is_outside: Bool {
  phone          | "Phone"         | "by phone"                 | false
  website        | "Own website"   | "on the house's website"   | false
  agency         | "Online agency" | "through an online agency" | true
  tour           | "Tour operator" | "through a tour operator"  | true
}

pub const longest_minimum = 7

pub type Minimum = Int where 1 <= it <= longest_minimum

// The fewest nights that a guest may book, by the season in which they arrive.
pub data Minimums {
  winter: Minimum = 2,
  spring: Minimum = 3,
  summer: Minimum = 4,
  autumn: Minimum = 2,
}

const weekend_supplement = 15

pub fn RoomType.rooms(self) -> List<Room> { Room.all.filter(room => room.room_type == self) }

pub fn Minimums.during(self, season: Season) -> Minimum {
  match season {
    :winter => @winter
    :spring => @spring
    :summer => @summer
    :autumn => @autumn
  }
}

pub fn Minimums.on(self, arrival: Night) -> Minimum { @during(season_of(arrival)) }

pub fn Minimums.set(edit self, season: Season, nights: Minimum) {
  claim every other: Season {
    @during(other) == if other == season { nights } else { old @during(other) }
  }

  match season {
    :winter => @winter = nights
    :spring => @spring = nights
    :summer => @summer = nights
    :autumn => @autumn = nights
  }
}

table season_supplement(season: Season) -> Int {
  :winter            => 0
  :spring or :autumn => 20
  :summer            => 50
}

// The list price of one night, in euros.
pub fn price(room_type: RoomType, night: Night) -> Int {
  claim result > 0

  weekend = if weekday_of(night) is :friday | :saturday { weekend_supplement } else { 0 }
  room_type.rate + season_supplement(season_of(night)) + weekend
}

pub fn price_of_span(room_type: RoomType, span: Span) -> Int {
  claim result == range_list(span.first, span.end).sum(night => price(room_type, night))

  var total = 0
  for night in span.first..span.end { total += price(room_type, night) }

  total
}
