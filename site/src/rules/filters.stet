// What's been picked in the charts, and the stranded money that those picks leave in view.
import ./dates { Night, Season, Weekday, season_of, weekday_of }
import ./gaps { Cause }
import ./house { Room, RoomType, Source }
import ./inquiries { Inquiry }
import ./survey { Loss }

pub table Chart | title: Str {
  season        | "Season"
  weekday       | "Weekday"
  room_type     | "Room type"
  source        | "Booking source"
  cause         | "Cause"
}

// One bar of one chart.
pub type Pick =
  | season(Season)
  | weekday(Weekday)
  | room_type(RoomType)
  | source(Source?)
  | cause(Cause)

// Picks in the same chart widen the view, and picks in different charts narrow it.
pub data Filter { picks: List<Pick> = [] }

pub data Bar { pick: Pick, losses: List<Loss> }

pub fn Pick.chart(self) -> Chart {
  match self {
    :season(_) => :season
    :weekday(_) => :weekday
    :room_type(_) => :room_type
    :source(_) => :source
    :cause(_) => :cause
  }
}

pub fn Pick.label(self) -> Str {
  match self {
    :season(season) => season.label
    :weekday(weekday) => weekday.label
    :room_type(room_type) => room_type.label
    :source(source) => source?.label else "No booking"
    :cause(cause) => cause.label
  }
}

fn Chart.picks(self) -> List<Pick> {
  match self {
    :season => Season.all.map(it => Pick.season(it))
    :weekday => Weekday.all.map(it => Pick.weekday(it))
    :room_type => RoomType.all.map(it => Pick.room_type(it))
    :source => Source.all.map(it => Pick.source(it)) + [Pick.source(none)]
    :cause => Cause.all.map(it => Pick.cause(it))
  }
}

// Returns the bar that a stranded night belongs to.
fn Chart.pick_for(self, loss: Loss) -> Pick {
  claim result.chart() == self and @picks().count(pick => pick == result) == 1

  match self {
    :season => :season(season_of(loss.night))
    :weekday => :weekday(weekday_of(loss.night))
    :room_type => :room_type(loss.room.room_type)
    :source => :source(loss.source)
    :cause => :cause(loss.cause)
  }
}

pub fn Filter.toggle(edit self, pick: Pick) {
  claim every other: Pick {
    @picks.has(other) == (old @picks.has(other) != (other == pick))
  }

  if @picks.has(pick) { @picks.retain(other => other != pick) } else { @picks.push(pick) }
}

pub fn Filter.allows(self, pick: Pick) -> Bool {
  @picks.has(pick) or not @picks.any(other => other.chart() == pick.chart())
}

pub fn Filter.shows_loss(self, loss: Loss) -> Bool {
  claim result
    == (@shows_night(loss.night)
      and @allows(:room_type(loss.room.room_type))
      and @allows(:source(loss.source))
      and @allows(:cause(loss.cause)))
  claim result or not @picks.is_empty()

  Chart.all.all(chart => @allows(chart.pick_for(loss)))
}

pub fn Filter.shows_night(self, night: Night) -> Bool {
  @allows(:season(season_of(night))) and @allows(:weekday(weekday_of(night)))
}

pub fn Filter.shows_inquiry(self, inquiry: Inquiry) -> Bool {
  @allows(:room_type(inquiry.room_type)) and @allows(:season(season_of(inquiry.span.first)))
}

pub fn Filter.rooms(self) -> List<Room> {
  claim every room: Room { result.has(room) == @allows(:room_type(room.room_type)) }

  Room.all.filter(room => @allows(:room_type(room.room_type)))
}

pub fn Filter.nights(self) -> List<Night> {
  List.filled_by(dates.nights_in_year, night => Night(night)).filter(night => @shows_night(night))
}

// A chart ignores its own picks, so that its other bars stay there to be compared and picked.
pub fn Filter.bars(self, chart: Chart, losses: [Loss]) -> List<Bar> {
  // No chart loses any of the money, or counts it twice.
  claim if every pick in @picks { pick.chart() != chart } {
    result.sum(bar => bar.euros())
      == losses.filter(loss => @shows_loss(loss)).sum(loss => loss.euros())
  }

  others = Filter { picks: @picks.filter(pick => pick.chart() != chart) }
  shown = losses.filter(loss => others.shows_loss(loss))
  bars =
    chart.picks().map(pick => Bar { pick, losses: shown.filter(it => chart.pick_for(it) == pick) })
  proof bars_add_up(chart, chart.picks(), shown)
  prove every i, bar in bars { bar.euros() == euros_under(chart, chart.picks()[i], shown) }
  prove bars.sum(bar => bar.euros()) == chart.picks().sum(pick => euros_under(chart, pick, shown))
  prove if every pick in @picks { pick.chart() != chart } { others == self }
  bars
}

spec fn euros_under(chart: Chart, pick: Pick, losses: [Loss]) -> Int {
  losses.filter(it => chart.pick_for(it) == pick).sum(loss => loss.euros())
}

proof fn bars_add_up(chart: Chart, picks: [Pick], losses: [Loss]) {
  require every loss in losses { picks.count(pick => pick == chart.pick_for(loss)) == 1 }
  claim picks.sum(pick => euros_under(chart, pick, losses)) == losses.sum(loss => loss.euros())

  if losses.last() is some(last) {
    rest = losses[..losses.size - 1]
    bars_add_up(chart, picks, rest)
    prove every pick: Pick {
      euros_under(chart, pick, losses)
        == euros_under(chart, pick, rest)
          + if pick == chart.pick_for(last) { last.euros() } else { 0 }
    }

    prove every n in 0..=picks.size {
      picks[..n].sum(pick => euros_under(chart, pick, losses))
        == picks[..n].sum(pick => euros_under(chart, pick, rest))
          + last.euros() * picks[..n].count(pick => pick == chart.pick_for(last))
    }
  }
}

pub fn Bar.euros(self) -> Int { @losses.sum(loss => loss.euros()) }

pub fn Bar.euros_from(self, cause: Cause) -> Int {
  @losses.filter(loss => loss.cause == cause).sum(loss => loss.euros())
}
