// The pictures that commissions come in.
import ./firebird
import ./palette { Palette }
import ./palm
import ./peacock
import ./rosette
import ./scene { Scale, Scene }
import ./tree
import ./vase
import ./wreath

pub table Motif | title: Str          | parts: Str {
  rosette       | "A rosette"         | "petals"
  tree          | "A tree"            | "leaves"
  peacock       | "A peacock"         | "feathers"
  vase          | "A vase of flowers" | "petals"
  palm          | "A palm island"     | "leaves"
  firebird      | "A firebird"        | "feathers"
  wreath        | "A wreath"          | "leaves"
}

pub fn Motif.scene(self, scale: Scale, palette: Palette) -> Scene {
  match self {
    :rosette => rosette.rosette(scale, palette)
    :tree => tree.tree(scale, palette)
    :peacock => peacock.peacock(scale, palette)
    :vase => vase.vase(scale, palette)
    :palm => palm.palm(scale, palette)
    :firebird => firebird.firebird(scale, palette)
    :wreath => wreath.wreath(scale, palette)
  }
}
