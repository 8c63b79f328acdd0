// Where things go on the room calendar, in pixels.
import ../rules/dates { nights_in_year }
import ../rules/house { Room, RoomType }
import ../rules/steps { Step }

pub const night_width = 28
pub const row_height = 27
pub const year_width = nights_in_year * night_width

// The rooms of each type have a lane above them, for an inquiry to wait in. It has more levels than
// the first if a plan's bookings would overlap there.
pub type Layout { pub readonly rows: List<Row> }

pub type Row = lane(RoomType, level: Int) | room(Room)

pub fn Layout.of(rooms: [Room], steps: [Step]) -> Layout {
  starts = starting_rows(steps)
  var rows = List<Row>()
  for room in rooms {
    for level in 0..room.room_type.rooms().size {
      lane = Row.lane(room.room_type, level)
      if (level == 0 or starts.has(lane)) and not rows.has(lane) { rows.push(lane) }
    }

    rows.push(:room(room))
  }

  Layout { rows }
}

// Returns the row that each step starts from. A booking waits on the first level that's free.
pub fn starting_rows(steps: [Step]) -> List<Row> {
  var rows = List<Row>()
  var taken_until = Map<Row, Int>()
  for step in steps {
    if step.action is :move(_, from) {
      rows.push(:room(from))
      continue
    }

    var level = 0
    while (taken_until.get(:lane(step.to.room_type, level)) else 0) > step.span.first { level += 1 }

    lane = Row.lane(step.to.room_type, level)
    taken_until[lane] = step.span.end
    rows.push(lane)
  }

  rows
}

pub fn Layout.height(self) -> Int { @rows.size * row_height }

// Returns none for a row that's been filtered out.
pub fn Layout.top(self, row: Row) -> Int? { (try @rows.find(row)) * row_height }

pub fn left(night: Int) -> Int { night * night_width }
