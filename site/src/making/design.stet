// The designs are drawn as craftsmen draw them. The wall is covered with regular polygons, and a
// star or a rosette is set in each, with its tips at the middles of the polygon's edges.
import ../rules/grid { Grid }

const root_2 = 1.4142135623730951
const root_3 = 1.7320508075688772

// A star's lines leave each edge at `angle` degrees, and cross to make some rings of kites.
pub type Figure = star(angle: F64, rings: Int) | rosette

pub data Frame { sides: Int, figure: Figure }

// The angle at the frame's center between a corner and the middle of an edge.
pub fn Frame.step(self) -> F64 { 180.0 / F64(@sides) }

// The frames are the polygons that meet at one corner. The first is centered on the origin, and the
// second lies to the right of it.
pub data Design { name: Text, grid: Grid, edge: F64, frames: List<Frame> }

fn star(sides: Int, angle: F64, rings: Int = 0) -> Frame {
  Frame { sides, figure: :star(angle, rings) }
}

fn rosette(sides: Int) -> Frame { Frame { sides, figure: :rosette } }

pub const designs: List<Design> = [
  Design {
    name: "Eight-point stars",
    grid: :square,
    edge: root_2 - 1.0,
    frames: [star(8, 67.5, rings: 1), star(8, 67.5, rings: 1), star(4, 67.5)],
  },
  Design {
    name: "Eight-fold rosettes",
    grid: :square,
    edge: root_2 - 1.0,
    frames: [rosette(8), rosette(8), star(4, 22.5)],
  },
  Design {
    name: "Rosettes and sparks",
    grid: :square,
    edge: root_2 - 1.0,
    frames: [rosette(8), rosette(8), star(4, 60.0)],
  },
  Design {
    name: "Twelve-fold rosettes",
    grid: :honeycomb,
    edge: 2.0 - root_3,
    frames: [rosette(12), rosette(12), star(3, 15.0)],
  },
  Design {
    name: "Twelve-point suns",
    grid: :honeycomb,
    edge: 1.0 / (3.0 + root_3),
    frames: [star(12, 60.0, rings: 1), star(4, 60.0), star(6, 60.0)],
  },
  Design {
    name: "Six-point stars",
    grid: :honeycomb,
    edge: 1.0 / (1.0 + root_3),
    frames: [star(6, 60.0), star(4, 60.0), star(3, 60.0), star(4, 60.0)],
  },
  Design {
    name: "Six-petal flowers",
    grid: :honeycomb,
    edge: 1.0 / root_3,
    frames: [rosette(6), rosette(6), rosette(6)],
  },
  Design {
    name: "Compass roses",
    grid: :square,
    edge: root_2 - 1.0,
    frames: [star(8, 75.0, rings: 2), star(8, 75.0, rings: 2), star(4, 60.0)],
  },
  Design {
    name: "Stars and octagons",
    grid: :square,
    edge: root_2 - 1.0,
    frames: [star(8, 67.5, rings: 1), star(8, 67.5, rings: 1), star(4, 22.5)],
  },
]
