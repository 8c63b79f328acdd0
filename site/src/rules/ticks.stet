// Remembers which inquiries were unticked, also while they're off the refused list.
import ./inquiries { Inquiry }

// Inquiries that are alike in every way can only be told apart by numbering them, from 0. It's
// always the last of them that leaves the refused list, and that comes back.
data Untick { inquiry: Inquiry, number: Int }

pub type Ticks { unticks: List<Untick> }

pub fn Ticks.new() -> Ticks { Ticks { unticks: [] } }

fn copies(inquiries: [Inquiry], inquiry: Inquiry) -> Int { inquiries.count(it => it == inquiry) }

// How many are left out, whenever the refused list has `alike` copies of this inquiry.
fn Ticks.count(self, inquiry: Inquiry, alike: Int) -> Int {
  @unticks.count(it => it.inquiry == inquiry and it.number < alike)
}

// Returns the positions on this refused list that a plan has to leave out.
pub fn Ticks.left_out(self, refused: [Inquiry]) -> List<Size> {
  // Of inquiries that are alike, only as many are left out as were unticked, and those come first.
  claim every position: Size {
    result.has(position)
      == (refused.get(position) is some(it)
        and copies(refused[..position], it) < @count(it, copies(refused, it)))
  }

  var positions = List<Size>()
  for position, inquiry in refused {
    if not @unticks.any(it => it.inquiry == inquiry) { continue }
    if copies(refused[..position], inquiry) < @count(inquiry, copies(refused, inquiry)) {
      positions.push(position)
    }
  }

  positions
}

pub fn Ticks.set(edit self, inquiry: Inquiry, is_ticked: Bool, refused: [Inquiry]) {
  // No other inquiry is ticked or unticked, whatever leaves the list or comes back.
  claim every other: Inquiry, alike: Int {
    other == inquiry or @count(other, alike) == old @count(other, alike)
  }

  alike = copies(refused, inquiry)
  unticked = @count(inquiry, alike)
  if is_ticked and unticked > 0 { @untick_first(inquiry, unticked - 1, alike) }
  if not is_ticked and unticked < alike { @untick_first(inquiry, unticked + 1, alike) }
}

// A copy that Undo brought back is the last, ticked or not, so that Redo takes it again. This puts
// the ticked copies last instead, so that a booking takes one of those if it can.
pub fn Ticks.put_ticked_last(edit self, refused: [Inquiry]) {
  for position in @left_out(refused) {
    inquiry = refused[position]
    alike = copies(refused, inquiry)
    @untick_first(inquiry, @count(inquiry, alike), alike)
  }
}

// Of the `alike` copies that are on the list, leaves just the first `unticked` out.
fn Ticks.untick_first(edit self, inquiry: Inquiry, unticked: Int, alike: Int) {
  @unticks.retain(it => it.inquiry != inquiry or it.number >= alike)
  for number in 0..unticked { @unticks.push(Untick { inquiry, number }) }
}
