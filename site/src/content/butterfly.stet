import ../rules/kit { Kit, Pile }
import ../rules/toss { Toss }
import ./cupboard
import ./designing { Design, Patch, circle, oval, patch, want }

pub const design = Design {
  brief: "These plates have had a hard life. A crack swerves toward any flaw that it passes, so trust the chalk lines that run straightest.",
  picture,
  kit: Kit { piles: [forewings, hindwings], smudge: 420.0 },
}

const forewings = Pile {
  plate: cupboard.delft,
  makers_toss: Toss { height: 175, reach: -22, spin: 100 },
  wants: [
    want((-430, 380), (180.0, 168.0), -143.0),
    want((550, -130), (220.0, 168.0), -36.0),
    want((-180, -650), (344.0, 366.0), -90.0),
  ],
}

const hindwings = Pile {
  plate: cupboard.damson,
  makers_toss: Toss { height: 225, reach: -28, spin: -70 },
  wants: [
    want((-610, 30), (186.0, 196.0), 142.0),
    want((490, 90), (214.0, 196.0), 44.0),
    want((220, 650), (58.0, 366.0), -90.0),
  ],
}

const picture: List<Patch> = [
  patch("#f2b9a0", :rings(200, 180), "M0 0H400V400H0Z"),
  patch("#f7d7ac", :rings(200, 180), circle(200, 180, 210)),
  patch("#fbefd2", :rings(200, 180), circle(200, 180, 168)),
  patch("#8fb956", :rows(-20), "M0 362Q110 336 210 360T400 350V400H0Z"),
  patch("#3f7f3a", :rows(0), "M54 362h8V400h-8ZM340 362h8V400h-8Z"),
  patch(
    "#ec7c26",
    :rings(200, 180),
    "M196 186L92 186C52 230 84 300 138 302C176 302 194 250 196 186ZM204 186L308 186C348 230 316 300 262 302C224 302 206 250 204 186Z",
  ),
  patch(
    "#f5bd2a",
    :rings(200, 180),
    "M196 190C200 60 130 20 52 44C14 70 40 170 76 204ZM204 190C200 60 270 20 348 44C386 70 360 170 324 204Z",
  ),
  patch(
    "#4a2c3c",
    :whole,
    "M197 118Q194 70 180 34l3-1Q198 70 200 112Q202 70 217 33l3 1Q206 70 203 118Z"
      + circle(181, 32, 4)
      + circle(219, 32, 4),
  ),
  patch("#5c3549", :rows(0), oval(200, 200, 13, 68)),
  patch("#4a2c3c", :whole, circle(200, 126, 13)),
]
