import ../rules/kit { Kit, Pile, Want }
import ../rules/outline { Coordinate }
import ../rules/toss { Toss }
import ../rules/vector { polar, xy }
import ./cupboard
import ./designing { Design, Patch, circle, patch, want }

pub const design = Design {
  brief: "Petals have to be mostly yellow, and leaves mostly green. You'll need a great many shards, so don't be gentle.",
  picture,
  kit: Kit { piles: [petals_and_leaves, more_petals], smudge: 290.0 },
}

const petals_and_leaves = Pile {
  plate: cupboard.marigold,
  makers_toss: Toss { height: 275, reach: -10, spin: 70 },
  wants: [
    petal((-30, -450), -90.0),
    petal((310, -280), -25.0),
    petal((390, 30), 42.0),
    petal((-180, 390), 238.0),
    petal((-450, -60), 172.0),
    petal((130, 330), 110.0),
    want((-480, 570), (226.0, 392.0), -150.0),
    want((530, -600), (176.0, 380.0), -22.0),
  ],
}

const more_petals = Pile {
  plate: cupboard.lemonade,
  makers_toss: Toss { height: 275, reach: -35, spin: -25 },
  wants: [
    petal((100, -220), -59.0),
    petal((480, -190), 8.0),
    petal((300, 540), 75.0),
    petal((560, 160), 140.0),
    petal((-80, 110), 205.0),
  ],
}

fn petal(spot: (Coordinate, Coordinate), heading: F64) -> Want {
  root = xy(200.0, 158.0) + polar(52.0, heading)
  want(spot, (root.x, root.y), heading)
}

const picture: List<Patch> = [
  patch("#2f62ab", :rings(200, 158), "M0 0H400V400H0Z"),
  patch("#4a86c8", :rings(200, 158), circle(200, 158, 196)),
  patch("#79aedb", :rings(200, 158), circle(200, 158, 154)),
  patch("#c9b458", :rows(-12), "M0 352Q110 300 230 350T400 330V400H0Z"),
  patch("#a2703a", :rows(8), "M0 384Q140 366 260 388T400 376V400H0Z"),
  patch("#3f7f3a", :rows(0), "M193 230H208Q212 320 208 400H192Q198 320 193 230Z"),
  patch("#e5902a", :rings(200, 158), circle(200, 158, 98)),
  patch("#7b4522", :rings(200, 158), circle(200, 158, 56)),
  patch("#a9692a", :rings(200, 158), circle(200, 158, 42)),
  patch("#57301c", :rings(200, 158), circle(200, 158, 28)),
]
