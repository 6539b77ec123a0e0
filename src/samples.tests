// Small walls for generated tests. They're crowded, so that narrow piers and openings that touch
// are common.
import ./wall { Opening, Wall }

pub data OpeningSample { left: u8, bottom: u8, width: u8, height: u8, may_be_door: Bool }
pub data WallSample { width: u8, height: u8, openings: [OpeningSample?; 4] }

pub fn WallSample.wall(self) -> Wall {
  width = 36 - Int(@width) % 36
  height = 18 - Int(@height) % 18
  var built = Wall(width, height, [])
  for slot in @openings {
    sample = slot else continue
    left = Int(sample.left) % width
    bottom = Int(sample.bottom) % height
    opening = Opening {
      kind: if bottom == 0 and sample.may_be_door { :door } else { :window },
      left,
      bottom,
      width: 1 + Int(sample.width) % (width - left),
      height: 1 + Int(sample.height) % (height - bottom),
    }

    built = Wall(width, height, built.openings + [opening]) catch :overlap(_, _) { continue }
  }

  built
}
