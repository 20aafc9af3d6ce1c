// The old plates that are up for breaking.
import ../rules/fracture { Clay }
import ../rules/pattern { Pattern, dip, disc, wreath }
import ../rules/plate { Plate }
import ../rules/vector { xy }

pub const picnic = Plate {
  name: "Picnic",
  clay: Clay { form: :round, flaws: [xy(-480.0, 330.0)], grain: 41 },
  pattern: Pattern {
    ground: :red,
    coats: [
      wreath(:white, :oval, 28, 985.0, 85.0, 85.0),
      wreath(:white, :oval, 14, 740.0, 55.0, 55.0),
      disc(:white, 580.0),
      disc(:red, 550.0),
      wreath(:white, :leaf, 8, 290.0, 180.0, 60.0),
      disc(:yellow, 85.0),
    ],
  },
}

pub const marmalade = Plate {
  name: "Marmalade",
  clay: Clay { form: :round, flaws: [xy(420.0, -380.0), xy(150.0, 560.0)], grain: 14 },
  pattern: Pattern {
    ground: :white,
    coats: [
      disc(:orange, 950.0),
      wreath(:yellow, :leaf, 20, 640.0, 270.0, 32.0),
      wreath(:red, :oval, 20, 850.0, 36.0, 36.0, from: 9.0),
      disc(:white, 300.0),
      disc(:orange, 270.0),
      wreath(:red, :leaf, 6, 130.0, 110.0, 40.0),
    ],
  },
}

pub const ivy = Plate {
  name: "Ivy",
  clay: Clay { form: :oval, flaws: [xy(-350.0, -300.0), xy(-200.0, 420.0)], grain: 1 },
  pattern: Pattern {
    ground: :green,
    coats: [
      wreath(:white, :leaf, 16, 690.0, 130.0, 40.0),
      wreath(:yellow, :oval, 16, 580.0, 26.0, 26.0, from: 11.25),
      wreath(:yellow, :oval, 2, 930.0, 50.0, 110.0),
      disc(:white, 480.0),
      disc(:green, 455.0),
      wreath(:white, :leaf, 4, 210.0, 170.0, 62.0, from: 45.0),
    ],
  },
}

pub const marigold = Plate {
  name: "Marigold",
  clay: Clay { form: :round, flaws: [xy(520.0, 400.0), xy(-600.0, -330.0)], grain: 9 },
  pattern: Pattern {
    ground: :green,
    coats: [
      wreath(:white, :oval, 24, 900.0, 30.0, 30.0, from: 7.5),
      wreath(:yellow, :oval, 12, 420.0, 260.0, 150.0),
      disc(:yellow, 400.0),
      wreath(:orange, :leaf, 12, 390.0, 190.0, 26.0),
      disc(:orange, 110.0),
    ],
  },
}

pub const lemonade = Plate {
  name: "Lemonade",
  clay: Clay {
    form: :cushion,
    flaws: [xy(-80.0, -520.0), xy(-450.0, 250.0), xy(600.0, 560.0)],
    grain: 23,
  },
  pattern: Pattern {
    ground: :yellow,
    coats: [
      dip(:white, 215.0, start: 270.0),
      dip(:teal, 215.0, start: 330.0),
      wreath(:white, :oval, 6, 250.0, 45.0, 45.0),
      wreath(:white, :oval, 12, 520.0, 45.0, 45.0, from: 15.0),
      wreath(:white, :oval, 18, 790.0, 45.0, 45.0),
    ],
  },
}

pub const damson = Plate {
  name: "Damson",
  clay: Clay {
    form: :round,
    flaws: [xy(-50.0, 510.0), xy(530.0, -130.0), xy(-570.0, -230.0), xy(-70.0, -650.0)],
    grain: 65,
  },
  pattern: Pattern {
    ground: :plum,
    coats: [
      wreath(:white, :oval, 30, 930.0, 24.0, 24.0),
      wreath(:orange, :oval, 10, 700.0, 150.0, 110.0),
      wreath(:yellow, :oval, 10, 730.0, 80.0, 62.0),
      wreath(:white, :leaf, 10, 330.0, 220.0, 30.0, from: 18.0),
      disc(:yellow, 60.0),
    ],
  },
}

pub const delft = Plate {
  name: "Delft",
  clay: Clay {
    form: :octagon,
    flaws: [xy(-560.0, 160.0), xy(150.0, -490.0), xy(400.0, 350.0)],
    grain: 10,
  },
  pattern: Pattern {
    ground: :blue,
    coats: [
      wreath(:white, :leaf, 8, 800.0, 170.0, 62.0, from: 22.5),
      wreath(:white, :leaf, 8, 830.0, 42.0, 150.0),
      disc(:white, 570.0),
      disc(:blue, 535.0),
      disc(:white, 505.0),
      wreath(:blue, :leaf, 8, 270.0, 180.0, 50.0),
      wreath(:blue, :oval, 8, 410.0, 32.0, 32.0, from: 22.5),
      disc(:blue, 55.0),
    ],
  },
}

pub const lagoon = Plate {
  name: "Lagoon",
  clay: Clay {
    form: :oval,
    flaws: [xy(-150.0, -380.0), xy(250.0, 150.0), xy(520.0, -330.0), xy(-50.0, 560.0)],
    grain: 29,
  },
  pattern: Pattern {
    ground: :teal,
    coats: [
      dip(:blue, 60.0),
      wreath(:white, :leaf, 18, 520.0, 260.0, 20.0),
      wreath(:yellow, :oval, 18, 780.0, 30.0, 30.0, from: 10.0),
      disc(:white, 170.0),
      disc(:green, 130.0),
    ],
  },
}

pub const poppy = Plate {
  name: "Poppy",
  clay: Clay {
    form: :octagon,
    flaws: [xy(380.0, -250.0), xy(-480.0, 60.0), xy(120.0, 600.0)],
    grain: 62,
  },
  pattern: Pattern {
    ground: :white,
    coats: [
      wreath(:green, :leaf, 5, 700.0, 220.0, 70.0, from: 18.0),
      wreath(:red, :oval, 5, 370.0, 330.0, 300.0, from: 54.0),
      wreath(:yellow, :oval, 12, 190.0, 22.0, 22.0),
      disc(:plum, 120.0),
    ],
  },
}

pub const harvest = Plate {
  name: "Harvest",
  clay: Clay {
    form: :cushion,
    flaws: [
      xy(-300.0, -200.0), xy(180.0, 120.0), xy(-420.0, 520.0), xy(560.0, -500.0), xy(520.0, 540.0),
    ],
    grain: 35,
  },
  pattern: Pattern {
    ground: :orange,
    coats: [
      wreath(:yellow, :bar, 2, 850.0, 420.0, 1000.0, from: 45.0),
      wreath(:red, :leaf, 16, 640.0, 200.0, 34.0),
      wreath(:white, :leaf, 8, 230.0, 160.0, 34.0),
      wreath(:white, :oval, 4, 960.0, 50.0, 50.0, from: 45.0),
    ],
  },
}

pub const kinds: List<Plate> = [
  picnic,
  marmalade,
  ivy,
  marigold,
  lemonade,
  damson,
  delft,
  lagoon,
  poppy,
  harvest,
]
