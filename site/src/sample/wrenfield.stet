// The made-up town of Wrenfield. The river runs between its old town and its newer east bank.
import ../rules/geometry { Point }
import ../rules/roads { Roads }
import ../rules/survey { Street }
import ../rules/town { Curb, Town }
import ../rules/trip { Trip }

pub const width = 1020.0
pub const height = 660.0

// The junctions, in rows from north to south. Each row runs from west to east.
const hill = [
  Point(70, 78), Point(200, 62), Point(330, 56), Point(462, 66), Point(642, 60), Point(785, 66),
]

const chapel = [
  Point(60, 200), Point(195, 188), Point(328, 183), Point(468, 192), Point(645, 184),
  Point(794, 192),
]

const market = [
  Point(58, 326), Point(192, 316), Point(327, 312), Point(476, 320), Point(660, 314),
  Point(802, 318),
]

const foundry = [
  Point(64, 452), Point(194, 444), Point(336, 442), Point(488, 448), Point(674, 442),
  Point(812, 446),
]

const lane = [Point(195, 486), Point(337, 484)]
const meadow = [Point(200, 604), Point(342, 602), Point(500, 590), Point(696, 584), Point(826, 580)]
const damson = Point(950, 450)

pub fn town() -> Town {
  survey.survey([
    Street { name: "Depot Drive", through: [Point(70, 560), foundry[0]], built: :neither },
    Street { name: "Hill Road", through: hill[0..4] },
    Street { name: "Chapel Street", through: chapel[0..2] },
    Street { name: "Chapel Street", through: chapel[1..3], built: :left },
    Street { name: "Chapel Street", through: chapel[2..4] },
    Street { name: "Market Street", through: market[0..2] },
    Street { name: "Market Street", through: market[1..3], built: :right },
    Street { name: "Market Street", through: market[2..4] },
    Street { name: "Foundry Street", through: foundry[0..4] },
    Street { name: "Tanner’s Lane", through: lane, built: :neither },
    Street { name: "Kiln Road", through: meadow[0..3] },
    Street { name: "Westgate", through: [hill[0], chapel[0], market[0], foundry[0]] },
    Street { name: "Baker Street", through: [hill[1], chapel[1]] },
    Street { name: "Baker Street", through: [chapel[1], market[1]], built: :right },
    Street { name: "Baker Street", through: [market[1], foundry[1]] },
    Street { name: "Baker Street", through: [foundry[1], lane[0]], built: :neither },
    Street { name: "Baker Street", through: [lane[0], meadow[0]] },
    Street { name: "Cooper Street", through: [hill[2], chapel[2]] },
    Street { name: "Cooper Street", through: [chapel[2], market[2]], built: :left },
    Street { name: "Cooper Street", through: [market[2], foundry[2]] },
    Street { name: "Cooper Street", through: [foundry[2], lane[1]], built: :neither },
    Street { name: "Cooper Street", through: [lane[1], meadow[1]] },
    Street {
      name: "Quay Road",
      through: [hill[3], chapel[3], market[3], foundry[3], meadow[2]],
      built: :right,
    },
    Street { name: "High Bridge", through: chapel[3..5], built: :neither },
    Street { name: "Mill Bridge", through: foundry[3..5], built: :neither },
    Street {
      name: "Willow Drive",
      through: [hill[4], chapel[4], market[4], foundry[4], meadow[3]],
      built: :left,
    },
    Street {
      name: "Orchard Avenue",
      through: [hill[5], chapel[5], market[5], foundry[5], meadow[4]],
    },
    Street { name: "Beacon Road", through: hill[4..6], bulge: -8.0 },
    Street { name: "Linden Street", through: chapel[4..6] },
    Street { name: "School Lane", through: market[4..6] },
    Street { name: "Mill Road", through: foundry[4..6] },
    Street { name: "Meadow Way", through: meadow[3..5], bulge: 12.0 },
    Street { name: "Pippin Crescent", through: [hill[5], chapel[5]], built: :left, bulge: -160.0 },
    Street { name: "Quince Close", through: [market[5], Point(962, 300)], bulge: 12.0 },
    Street { name: "Damson Way", through: [foundry[5], damson] },
    Street { name: "Medlar Close", through: [damson, Point(944, 596)], bulge: -14.0 },
  ])
}

// The planned route serves every curb that has homes.
pub fn route(roads: Roads) -> Trip {
  trip.plan(roads, roads.town.curbs().filter(curb => roads.town.bins(curb) > 0))
}

// The curb outside an address.
pub fn curb_at(town: Town, number: Int, street: Str) -> Curb {
  town.curbs().first_where(curb => {
    town.street(curb) == street and town.side(curb).homes.any(home => home.number == number)
  }) else panic("there's no such address")
}
