// The five mosaics that were designed by hand, from easiest to hardest.
import ./butterfly
import ./designing { Design }
import ./goldfish
import ./regatta
import ./rooster
import ./sunflower

pub table Mosaic | title: Str {
  regatta        | "Regatta"
  goldfish       | "Goldfish"
  sunflower      | "Sunflower"
  butterfly      | "Butterfly"
  rooster        | "Rooster"
}

pub fn Mosaic.design(self) -> Design {
  match self {
    :regatta => regatta.design
    :goldfish => goldfish.design
    :sunflower => sunflower.design
    :butterfly => butterfly.design
    :rooster => rooster.design
  }
}

pub fn Mosaic.next(self) -> Mosaic? { Mosaic.all.get(Int(self) + 1) }
