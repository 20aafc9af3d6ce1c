import ../rules/kit { Kit, Pile }
import ../rules/toss { Toss }
import ./cupboard
import ./designing { Design, Patch, circle, patch, want }

pub const design = Design {
  brief: "My boats need sails, so I've chalked three on this plate. The blue mark shows where the stone will strike. Line it up with the chalk, and toss!",
  picture,
  kit: Kit { piles: [sails], smudge: 0.0 },
}

const sails = Pile {
  plate: cupboard.picnic,
  count: 3,
  makers_toss: Toss { height: 125, reach: -25, spin: -50 },
  wants: [
    want((-470, -200), (141.0, 268.0), -130.0),
    want((340, -450), (153.0, 268.0), -50.0),
    want((560, 400), (304.0, 220.0), -45.0),
  ],
}

const picture: List<Patch> = [
  patch("#8cc8e0", :rings(320, 72), "M0 0H400V240H0Z"),
  patch("#b9dfe6", :rings(320, 72), circle(320, 72, 98)),
  patch("#f6e9b8", :rings(320, 72), circle(320, 72, 56)),
  patch("#f7c234", :rings(320, 72), circle(320, 72, 42)),
  patch(
    "#faf6ec",
    :waves,
    "M24 92a19 19 0 0 1 20-26a28 28 0 0 1 52-12a22 22 0 0 1 34 14a14 14 0 0 1 12 24Z",
  ),
  patch("#2f93bd", :waves, "M0 232H400V400H0Z"),
  patch("#5a3a26", :rows(0), "M143 112h8V282h-8ZM293 126h6V240h-6Z"),
  patch("#f7c234", :whole, "M151 112l34 8l-34 10Z"),
  patch("#f3e6c8", :rows(0), "M268 236H388Q378 262 356 262H292Q274 258 268 236Z"),
  patch("#8a4f2c", :rows(0), "M28 280H272Q250 332 204 332H84Q44 324 28 280Z"),
  patch("#f3e6c8", :rows(0), "M28 280H272l-7 14H34Z"),
  patch("#1f6fa8", :waves, "M0 326Q33 306 66 322T133 322T200 322T266 318T333 312T400 310V400H0Z"),
  patch("#174c88", :waves, "M0 362Q33 380 66 366T133 366T200 366T266 364T333 360T400 358V400H0Z"),
]
