// Anything that there is to play.
import ./commissions/commissions
import ./commissions/order { Number }
import ./designing { Design }
import ./series { Mosaic }

pub type Puzzle = mosaic(Mosaic) | commission(Number)

// Its game and its stars are saved under this.
pub fn Puzzle.saved_name(self) -> Text {
  match self {
    :mosaic(mosaic) => mosaic.name
    :commission(number) => "commission {number}"
  }
}

pub fn Puzzle.title(self) -> Text {
  match self {
    :mosaic(mosaic) => mosaic.title
    :commission(number) => "Commission {number}"
  }
}

// What it's called in the middle of a sentence.
pub fn Puzzle.mention(self) -> Text {
  if self is :mosaic(_) { "the {@title()}" } else { @title() }
}

pub fn Puzzle.design(self) -> Design {
  match self {
    :mosaic(mosaic) => mosaic.design()
    :commission(number) => commissions.design(number)
  }
}

// The last mosaic leads to whichever commission was shown last.
pub fn Puzzle.next(self, last_shown: Number) -> Puzzle? {
  match self {
    :mosaic(mosaic) =>
      mosaic.next().map(next => Puzzle.mosaic(next)) else Puzzle.commission(last_shown)
    :commission(number) => Puzzle.commission(try Number.of(number + 1))
  }
}
