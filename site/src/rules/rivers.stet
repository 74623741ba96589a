// The rivers that there are to play on. Each has its own ways of killing a wave.
import vectors { vec2 }
import ./terrain { Chart, Feature, Section }

pub table River | title: Str | advice: Str {
  sabrina       | "Sabrina"  | "The Great Pool and the creek strand the riders. Dredge mud, and bank both off."
  serpent       | "Serpent"  | "Tight bends throw the surfers off. Cut through the necks."
  braids        | "Braids"   | "Islands split the wave, and creeks bleed it. Give it one way to go."
}

pub fn River.chart(self) -> Chart {
  match self {
    :sabrina => sabrina()
    :serpent => serpent()
    :braids => braids()
  }
}

fn sabrina() -> Chart {
  Chart {
    sections: [
      section(-100, 720, 1700, 3.2),
      section(200, 720, 1080, 2.4),
      section(500, 740, 640, 1.7),
      section(800, 790, 420, 1.3),
      section(1100, 760, 290, 1.1),
      section(1400, 660, 210, 1.0),
      section(1700, 650, 180, 1.0),
      section(2000, 740, 150, 1.0),
      section(2300, 830, 130, 1.0),
      section(2600, 760, 120, 1.0),
      section(2900, 640, 120, 1.0),
      section(3210, 660, 120, 1.0),
    ],
    features: [
      hollow((1890, 600), (1660, 540), 190, -1.6),
      hollow((2380, 850), (2560, 1120), 45, -0.9),
      mound((330, 480), (480, 560), 24, 0.6),
      mound((1000, 830), (1110, 795), 30, 8),
    ],
  }
}

fn serpent() -> Chart {
  Chart {
    sections: [
      section(-100, 720, 1700, 3.2),
      section(200, 730, 1050, 2.4),
      section(500, 720, 600, 1.7),
      section(800, 670, 370, 1.3),
      section(1100, 680, 250, 1.1),
      section(1350, 750, 200, 1.1),
      section(1600, 740, 170, 1.0),
      section(1840, 420, 150, 1.0),
      section(2080, 730, 140, 1.0),
      section(2340, 730, 130, 1.0),
      section(2570, 1040, 120, 1.0),
      section(2800, 730, 115, 1.0),
      section(3010, 700, 110, 1.0),
      section(3210, 730, 110, 1.0),
    ],
    features: [mound((380, 860), (560, 800), 30, 0.6), mound((240, 400), (340, 470), 16, 0.4)],
  }
}

fn braids() -> Chart {
  Chart {
    sections: [
      section(-100, 720, 1700, 3.2),
      section(200, 710, 1120, 2.4),
      section(500, 700, 700, 1.7),
      section(800, 720, 480, 1.3),
      section(1100, 740, 400, 1.1),
      section(1400, 720, 440, 1.0),
      section(1700, 680, 420, 1.0),
      section(2000, 700, 380, 1.0),
      section(2300, 760, 380, 1.0),
      section(2600, 780, 300, 1.0),
      section(2900, 730, 200, 1.0),
      section(3210, 720, 130, 1.0),
    ],
    features: [
      hollow((1250, 560), (1560, 230), 42, -1.0),
      hollow((1750, 860), (2080, 1200), 48, -1.0),
      hollow((2380, 620), (2700, 340), 40, -1.0),
      mound((300, 980), (440, 910), 24, 0.6),
      mound((1230, 770), (1440, 780), 52, 8),
      mound((1600, 610), (1790, 600), 44, 8),
      mound((1960, 740), (2130, 790), 46, 8),
      mound((2330, 690), (2520, 740), 40, 8),
    ],
  }
}

fn section(x: F64, y: F64, width: F64, depth: F64) -> Section { Section { x, y, width, depth } }

fn hollow(from: (F64, F64), to: (F64, F64), radius: F64, height: F64) -> Feature {
  Feature { ..mound(from, to, radius, height), is_hollow: true }
}

fn mound(from: (F64, F64), to: (F64, F64), radius: F64, height: F64) -> Feature {
  Feature { from: vec2(from.0, from.1), to: vec2(to.0, to.1), radius, height, is_hollow: false }
}
