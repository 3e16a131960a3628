// Drawings to try, for someone who'd like to see what happens first.
import ./line { Line }
import ./plane { point }
import ./sketch { Sketch }

pub table Sample | label: Str {
  castle         | "Castle"
  rabbit         | "Rabbit"
  whale          | "Whale"
  flamingo       | "Flamingo"
}

pub fn Sample.strokes(self) -> List<Line> {
  match self {
    :castle => castle()
    :rabbit => rabbit()
    :whale => whale()
    :flamingo => flamingo()
  }
}

pub fn Sample.sketch(self) -> Sketch { Sketch.of(@strokes()) }

// The drawings give each corner as a distance across and a height.
fn straight(corners: [(Int, Int)]) -> Line {
  corners.map(((x, height)) => point(F64(x), F64(-height)))
}

// Rounds the corners off by cutting each of them three times, which is Chaikin's method.
fn curved(corners: [(Int, Int)]) -> Line {
  var line = straight(corners)
  for _ in 0..3 {
    var cut: Line = [line[0]]
    for i in 1..line.size {
      cut.extend([line[i - 1].mix(line[i], 0.25), line[i - 1].mix(line[i], 0.75)])
    }

    line = cut + [line[line.size - 1]]
  }

  line
}

fn castle() -> List<Line> {
  [
    straight([
      (-170, 0), (-170, 160), (-150, 160), (-150, 138), (-126, 138), (-126, 160), (-106, 160),
      (-106, 90), (-84, 90), (-84, 108), (-64, 108), (-64, 90), (-40, 90), (-40, 170), (-52, 170),
      (0, 245), (52, 170), (40, 170), (40, 90), (64, 90), (64, 108), (84, 108), (84, 90), (106, 90),
      (106, 160), (126, 160), (126, 138), (150, 138), (150, 160), (170, 160), (170, 0),
    ]),
    straight([(0, 245), (0, 296), (42, 282), (0, 268)]),
    curved([(-26, 0), (-26, 40), (-24, 64), (24, 64), (26, 40), (26, 0)]),
    straight([(0, 148), (0, 122)]),
    straight([(-138, 104), (-138, 80)]),
    straight([(138, 104), (138, 80)]),
  ]
}

fn rabbit() -> List<Line> {
  [
    curved([
      (-110, 0), (-135, 50), (-110, 125), (-30, 150), (25, 135), (30, 175), (48, 192), (5, 240),
      (-8, 305), (45, 265), (70, 198), (76, 198), (72, 265), (102, 315), (118, 250), (98, 194),
      (135, 175), (165, 135), (135, 108), (98, 102), (96, 50), (84, 26), (125, 20), (125, 0),
    ]),
    curved([(-124, 72), (-150, 88), (-176, 58), (-152, 26), (-122, 38)]),
    curved([(-62, 92), (-12, 88), (2, 40), (-22, 20), (30, 18), (32, 0)]),
    straight([(112, 156), (113, 153)]),
    curved([(146, 128), (136, 122), (124, 128)]),
  ]
}

fn whale() -> List<Line> {
  [
    curved([
      (-215, 0), (-225, 80), (-150, 135), (-30, 115), (60, 45), (130, 35), (160, 85), (118, 108),
      (100, 150), (155, 146), (178, 122), (205, 148), (258, 142), (234, 102), (196, 85), (190, 30),
      (160, 0),
    ]),
    straight([(-140, 70), (-139, 67)]),
    curved([(-212, 36), (-160, 18), (-108, 40)]),
    curved([(-120, 120), (-120, 175), (-145, 192), (-162, 172)]),
    curved([(-120, 120), (-118, 175), (-95, 192), (-78, 172)]),
  ]
}

// Its weight is so high up, on so little, that no underside holds it.
fn flamingo() -> List<Line> {
  [
    straight([(-10, 0), (-10, 170)]),
    curved([
      (-10, 166), (-60, 172), (-112, 212), (-60, 218), (-20, 246), (34, 228), (52, 238), (22, 290),
      (24, 346), (66, 362), (98, 334), (100, 298), (78, 324), (50, 326), (50, 292), (82, 236),
      (52, 176), (-10, 166),
    ]),
    straight([(8, 168), (46, 118), (14, 104)]),
    curved([(22, 208), (-10, 186), (-58, 198)]),
    straight([(62, 343), (63, 342)]),
  ]
}
