import ../rules/kit { Kit, Pile }
import ../rules/toss { Toss }
import ./cupboard
import ./designing { Design, Patch, circle, patch, want }

pub const design = Design {
  brief: "This is to be my masterpiece, and there's hardly any chalk left. Try each force, and see whose cracks point at what remains.",
  picture,
  kit: Kit { piles: [tail, comb, wing], smudge: 460.0 },
}

const tail = Pile {
  plate: cupboard.lagoon,
  makers_toss: Toss { height: 225, reach: 42, spin: 15 },
  wants: [
    want((520, -240), (150.0, 214.0), -118.0),
    want((-440, -280), (132.0, 214.0), -166.0),
    want((-310, 570), (132.0, 226.0), 134.0),
  ],
}

const comb = Pile {
  plate: cupboard.poppy,
  makers_toss: Toss { height: 275, reach: -18, spin: -40 },
  wants: [
    want((-210, 70), (274.0, 98.0), -156.0),
    want((-80, -270), (283.0, 94.0), -104.0),
    want((340, 450), (291.0, 94.0), -46.0),
  ],
}

const wing = Pile {
  plate: cupboard.harvest,
  makers_toss: Toss { height: 175, reach: -45, spin: 60 },
  wants: [want((-670, -290), (246.0, 332.0), 250.0), want((400, -700), (150.0, 134.0), 40.0)],
}

const picture: List<Patch> = [
  patch("#b7a6d2", :rings(352, 344), "M0 0H400V400H0Z"),
  patch("#e7b3c0", :rings(352, 344), circle(352, 344, 350)),
  patch("#f8c9a6", :rings(352, 344), circle(352, 344, 238)),
  patch("#fce5ae", :rings(352, 344), circle(352, 344, 126)),
  patch("#f7b731", :rings(352, 344), circle(352, 344, 56)),
  patch("#7fae55", :rows(-10), "M0 340Q90 310 200 342T400 340V400H0Z"),
  patch("#8a5a34", :rows(0), "M0 364H400v14H0ZM44 336h16V400H44ZM330 352h16V400h-16Z"),
  patch(
    "#1d5f66",
    :rings(150, 220),
    "M170 226C216 120 190 52 124 56C56 60 22 130 26 200C28 270 60 318 104 322C118 300 140 280 170 270Z",
  ),
  patch("#f0b030", :rows(0), "M198 304h9V356l14 8H184l14-8ZM238 304h9V356l16 8H226l12-8Z"),
  patch(
    "#8e3b22",
    :rings(250, 200),
    "M130 206Q186 216 232 180L312 190C326 270 280 318 222 318C168 318 132 270 130 206Z",
  ),
  patch("#f0b030", :whole, "M310 108L342 120L310 132Z"),
  patch(
    "#fbf1dc",
    :rings(290, 116),
    "M220 192Q250 160 256 116C260 80 316 82 315 120Q308 160 316 220L296 208L282 226L264 208L242 216L240 196Z",
  ),
  patch("#c6372f", :whole, "M308 130C328 146 326 172 311 172C296 172 296 146 308 130Z"),
  patch("#211915", :whole, circle(295, 113, 4)),
]
