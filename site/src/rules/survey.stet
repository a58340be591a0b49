// Builds a town from a short description of its streets.
import ./geometry { Line, Point }
import ./town { Block, Curb, Home, Side, Town }

// Homes keep this far from a junction, and at least this far from each other.
const corner_meters = 34.0
const frontage_meters = 15.0

// The sides that have homes, for someone who goes through a street's junctions in order.
pub type Built = both | right | left | neither

// A run of blocks. A street whose blocks differ is given as several runs of the same name.
pub data Street { name: Text, through: List<Point>, built: Built = :both, bulge: F64 = 0.0 }

// Streets meet where they go through the same point. The first block is the depot's drive.
pub fn survey(streets: [Street]) -> Town {
  var blocks = List<Block>(), junctions = List<Point>()
  for street in streets {
    for i in 1..street.through.size {
      from = junction_at(edit junctions, street.through[i - 1])
      to = junction_at(edit junctions, street.through[i])
      line = Line.curve(junctions[from], junctions[to], street.bulge)

      // Odd numbers are on the right, and both sides count up in the street's own direction.
      earlier = blocks.filter(block => block.street == street.name)
      used = earlier.sum(block => max(block.forward.homes.size, block.backward.homes.size))
      odd = if street.built is :both | :right { homes_along(line, 2 * used + 1) } else { [] }
      even = if street.built is :both | :left { homes_along(line, 2 * used + 2) } else { [] }
      facing = even.reversed().map(home => Home { ..home, along: line.length - home.along })
      blocks.push(Block {
        street: street.name,
        forward: Side { from, to, line, homes: odd },
        backward: Side { from: to, to: from, line: line.reversed(), homes: facing },
      })
    }
  }

  Town { blocks, depot: Curb { block: 0, is_forward: true } }
}

fn junction_at(edit junctions: List<Point>, point: Point) -> Size {
  if junctions.find(point) is some(known) { return known }
  junctions.push(point)
  junctions.size - 1
}

fn homes_along(line: Line, first_number: Int) -> List<Home> {
  room = line.length - 2.0 * corner_meters
  spaces = (room / frontage_meters).to_int_clamped(1, 1000)
  List.filled_by(spaces + 1, i => Home {
    number: first_number + 2 * i,
    along: corner_meters + room * F64(i) / F64(spaces),
  })
}
