import ../rules/kit { Kit, Pile }
import ../rules/toss { Toss }
import ./cupboard
import ./designing { Design, Patch, circle, patch, want }

pub const design = Design {
  brief: "A tail and fins from one plate, and weed from the other. The chalk has rubbed off where the lines met, so follow them inward.",
  picture,
  kit: Kit { piles: [fins, weed], smudge: 240.0 },
}

const fins = Pile {
  plate: cupboard.marmalade,
  makers_toss: Toss { height: 175, reach: 30, spin: -25 },
  wants: [
    want((670, -50), (178.0, 164.0), 180.0),
    want((230, -560), (272.0, 116.0), -148.0),
    want((-680, -210), (250.0, 216.0), 128.0),
  ],
}

const weed = Pile {
  plate: cupboard.ivy,
  makers_toss: Toss { height: 225, reach: -45, spin: 15 },
  wants: [
    want((140, 250), (334.0, 374.0), -112.0),
    want((290, -550), (78.0, 366.0), -130.0),
    want((830, -70), (86.0, 366.0), -56.0),
    want((660, -380), (344.0, 374.0), -48.0),
  ],
}

const picture: List<Patch> = [
  patch("#57c0c9", :waves, "M0 0H400V400H0Z"),
  patch("#2a9db5", :waves, "M0 56Q33 66 66 56T133 56T200 56T266 56T333 56T400 56V400H0Z"),
  patch("#1c789f", :waves, "M0 168Q33 178 66 168T133 168T200 168T266 168T333 168T400 168V400H0Z"),
  patch("#17568a", :waves, "M0 280Q33 290 66 280T133 280T200 280T266 280T333 280T400 280V400H0Z"),
  patch(
    "#3fa37a",
    :rows(80),
    "M76 372C62 330 88 306 70 256C106 296 80 326 92 372ZM334 384C330 330 366 300 358 232C392 300 352 330 348 384Z",
  ),
  patch("#e6cd96", :rows(8), "M0 366Q90 346 190 372T400 362V400H0Z"),
  patch("#b98aa0", :rings(190, 392), "M162 392a28 28 0 0 1 56 0Z"),
  patch(
    "#ef8a2b",
    :rings(352, 168),
    "M134 168C178 96 296 88 348 160L336 168L347 177C296 244 178 238 134 168Z",
  ),
  patch("#fbe2b0", :rings(352, 168), "M160 196Q250 208 332 194C282 234 206 230 160 196Z"),
  patch(
    "#f7b53a",
    :rings(352, 168),
    "M292 118Q326 130 348 160L336 168L347 177Q326 204 290 215Q270 166 292 118Z",
  ),
  patch("#fffaf0", :whole, circle(311, 153, 11)),
  patch("#211915", :whole, circle(313, 153, 5)),
  patch("#d5f1f2", :whole, circle(366, 128, 7) + circle(354, 90, 10) + circle(372, 38, 14)),
]
