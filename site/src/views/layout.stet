// Where things go on the room calendar, in pixels.
import ../rules/dates { nights_in_year }
import ../rules/house { Room, RoomType }

pub const night_width = 28
pub const row_height = 27
pub const year_width = nights_in_year * night_width

// The rooms of each type have a lane above them, for an inquiry to wait in.
pub type Layout { pub readonly rows: List<Row> }

pub type Row = lane(RoomType) | room(Room)

pub fn Layout.of(rooms: [Room]) -> Layout {
  var rows = List<Row>()
  for room in rooms {
    if not rows.has(:lane(room.room_type)) { rows.push(:lane(room.room_type)) }
    rows.push(:room(room))
  }

  Layout { rows }
}

pub fn Layout.height(self) -> Int { @rows.size * row_height }

// Returns none for a row that's been filtered out.
pub fn Layout.top(self, row: Row) -> Int? { (try @rows.find(row)) * row_height }

pub fn left(night: Int) -> Int { night * night_width }
