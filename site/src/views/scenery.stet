// The parts of Wrenfield's map that never change.
import ../desk
import ../rules/geometry { Point }
import ./shapes

const river = "M548 -400C560 -100 540 40 556 140S556 300 572 380S600 560 596 680S620 900 600 1060"

const trees: List<Point> = [
  Point(222, 212), Point(236, 206), Point(300, 208), Point(306, 222), Point(218, 286),
  Point(232, 294), Point(302, 288), Point(288, 294), Point(216, 232), Point(508, 110),
  Point(500, 128), Point(606, 240), Point(616, 262), Point(520, 356), Point(528, 384),
  Point(632, 366), Point(640, 512), Point(648, 536), Point(540, 520), Point(872, 120),
  Point(890, 132), Point(866, 142), Point(884, 376), Point(906, 384), Point(928, 370),
  Point(884, 530), Point(892, 552), Point(130, 520), Point(142, 548), Point(128, 580),
  Point(990, 232), Point(972, 222), Point(420, 522), Point(128, 256), Point(398, 124),
  Point(718, 126), Point(742, 380), Point(752, 516),
]

pub view Ground() {
  <g class="ground" aria-hidden="true">
    <path class="river" d={river}/>
    <path class="park" d="M210 203L313 198L312 297L208 301Z"/>
    <ellipse class="pond" cx="268" cy="266" rx="22" ry="12"/>
    <path class="trees" d={shapes.dots(trees)}/>
    <path class="works" d="M234 500h68v62h-24v-14h-44Z"/>
    <path class="works" d="M38 556h66v42h-66Z"/>
    <text x="261" y="238">"The Green"</text>
    <text x="268" y="528">"Foundry"</text>
    <text x="71" y="583">"Depot"</text>
    <text class="on-water" transform="translate(562 282) rotate(86)">"River Wren"</text>
  </g>
}

pub view Streets() {
  live all =
    List.filled_by(desk.town.blocks.size, block => shapes.center(desk.town, block)).join("")

  <g aria-hidden="true">
    <path class="street-edge" d={@all}/>
    <path class="street" d={@all}/>
  </g>
}
