// The rows of the ladder on the screen: the costs, and then the rungs. The list that shows them
// knows a row by its position alone, and this is where that's converted.
import ./closing { Closing }
import ./ladder { Rung }

// Each case counts from 0, among the closing's costs or among its ladder's rungs.
pub type Row = cost(Size) | rung(Size)

pub fn Row.count(closing: Closing, rungs: [Rung]) -> Size { closing.costs.size + rungs.size }

// Any position past the costs counts as a rung, even if the ladder doesn't have that many.
pub fn Row.at(position: Size, closing: Closing) -> Row {
  above = closing.costs.size
  if position < above { :cost(position) } else { :rung(position - above) }
}

pub fn Row.position(self, closing: Closing) -> Size {
  match self {
    :cost(at) => at
    :rung(at) => closing.costs.size + at
  }
}
