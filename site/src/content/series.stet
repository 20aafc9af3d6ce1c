// The mosaics, from easiest to hardest.
import ./butterfly
import ./design { Design }
import ./goldfish
import ./regatta
import ./rooster
import ./sunflower

pub table Mosaic | title: Str {
  regatta        | "Regatta"
  goldfish       | "Goldfish"
  sunflower      | "Sunflower"
  butterfly      | "Butterfly"
  rooster        | "Rooster"
}

pub fn Mosaic.design(self) -> Design {
  match self {
    :regatta => regatta.mosaic
    :goldfish => goldfish.mosaic
    :sunflower => sunflower.mosaic
    :butterfly => butterfly.mosaic
    :rooster => rooster.mosaic
  }
}

pub fn Mosaic.next(self) -> Mosaic? { Mosaic.all.get(Int(self) + 1) }
