// A street map: junctions, the blocks of street between them, and the two curbs of each block.
import json { Json }
import ./geometry { Line, Point, Pose }

// One side of a block. The truck's arm is on its right, so a curb is also a direction of travel:
// the one that has this curb on the right. A path through the town is thus a list of curbs.
pub data Curb { block: Size, is_forward: Bool }
pub Curb is Json

pub fn Curb.opposite(self) -> Curb { Curb { block: @block, is_forward: not @is_forward } }

// The curb's place in `Town.curbs`.
pub fn Curb.index(self) -> Size {
  @block * 2 + if @is_forward { 0 } else { 1 }
}

// Each home has one bin, which stands `along` meters from the start of its curb.
pub data Home { number: Int, along: F64 }

// `home` is a position in the curb's list of homes.
pub data Address { curb: Curb, home: Size }
pub Address is Json

// What a driver meets going one way down a block. The homes are in the order that they're met.
pub data Side { from: Size, to: Size, line: Line, homes: List<Home> }

pub data Block { street: Text, forward: Side, backward: Side }
  where forward.from == backward.to and forward.to == backward.from

// Every trip begins by leaving the depot along the curb `depot`, and ends on the one opposite.
pub data Town { blocks: List<Block>, depot: Curb } where depot.block < blocks.size

pub fn Town.has(self, curb: Curb) -> Bool { curb.block < @blocks.size }

pub fn Town.side(self, curb: Curb) -> read Side {
  if curb.is_forward { @blocks[curb.block].forward } else { @blocks[curb.block].backward }
}

pub fn Town.curbs(self) -> List<Curb> {
  claim every curb in result { @has(curb) }
  claim every curb: Curb {
    if @has(curb) { result.has(curb) }
  }

  all = List.filled_by(@blocks.size * 2, i => Curb { block: i / 2, is_forward: i % 2 == 0 })
  prove every curb: Curb {
    if @has(curb) { all.has(curb) }
  } by {
    prove all[curb.block * 2] == curb or all[curb.block * 2 + 1] == curb
  }

  all
}

pub fn Town.street(self, curb: Curb) -> Str { @blocks[curb.block].street }

pub fn Town.length(self, curb: Curb) -> F64 { @side(curb).line.length }

pub fn Town.bins(self, curb: Curb) -> Size { @side(curb).homes.size }

pub fn Town.has_home(self, address: Address) -> Bool {
  @has(address.curb) and address.home < @bins(address.curb)
}

pub fn Town.home(self, address: Address) -> Home { @side(address.curb).homes[address.home] }

// As in "17 Orchard Avenue".
pub fn Town.name(self, address: Address) -> Text {
  "{@home(address).number} {@street(address.curb)}"
}

// A curb's addresses, in driving order.
pub fn Town.addresses(self, curb: Curb) -> List<Address> {
  List.filled_by(@bins(curb), home => Address { curb, home })
}

pub fn Town.all_addresses(self) -> List<Address> { @curbs().flat_map(curb => @addresses(curb)) }

pub fn Town.pose(self, curb: Curb, along: F64) -> Pose { @side(curb).line.pose_at(along) }

pub fn Town.middle(self, curb: Curb) -> Pose { @pose(curb, @length(curb) / 2.0) }

// Whether a truck at the end of one curb is at the start of the next.
pub fn Town.leads_to(self, curb: Curb, next: Curb) -> Bool { @side(curb).to == @side(next).from }

// Whether a path keeps to the town's streets, and never jumps.
pub spec fn Town.connects(self, path: [Curb]) -> Bool {
  (every curb in path { @has(curb) })
    and (every i in 1..path.size { @leads_to(path[i - 1], path[i]) })
}

// Whether a path begins by leaving the depot, and ends by coming back to it.
pub spec fn Town.is_round_trip(self, path: [Curb]) -> Bool {
  path.first() == @depot
    and path.last() == Curb { block: @depot.block, is_forward: not @depot.is_forward }
}

// Whether a truck could leave the depot and go on along this path, with some blocks closed.
pub spec fn Town.is_way_out(self, path: [Curb], closed: [Size]) -> Bool {
  path.size >= 2
    and path[0] == @depot
    and @connects(path)
    and every i in 1..path.size { not closed.has(path[i].block) }
}

pub type Compass = north | east | south | west

// The side of its street that a curb is on.
pub fn Town.compass(self, curb: Curb) -> Compass {
  heading = @middle(curb).heading
  if heading.x.abs() >= heading.y.abs() {
    if heading.x > 0.0 { :south } else { :north }
  } else {
    if heading.y > 0.0 { :west } else { :east }
  }
}
