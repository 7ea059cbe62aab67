// Where a collector's arms go for each gesture. Points are for the arm on the right of the picture,
// and the other arm is its mirror image.
import math { pi }
import ../cast { Gesture }

pub data Point { x: F64, y: F64 }

// One part of an arm. Turning and stretching it lets CSS swing it from one pose to the next.
pub data Bone { degrees: F64, length: F64 }
pub data Pose { upper: Bone, lower: Bone }

pub const shoulder = Point { x: 174, y: 180 }

pub fn of_right_arm(gesture: Gesture?) -> Pose {
  match gesture {
    some(:nose) => reach(Point { x: 182, y: 204 }, Point { x: 144, y: 130 })
    some(:ear) => reach(Point { x: 210, y: 188 }, Point { x: 182, y: 124 })
    some(:cough) => reach(Point { x: 180, y: 208 }, Point { x: 141, y: 134 })
    some(:glasses) => reach(Point { x: 204, y: 226 }, Point { x: 172, y: 198 })
    some(:hat) => reach(Point { x: 220, y: 148 }, Point { x: 196, y: 82 })
    some(:watch) => reach(Point { x: 196, y: 224 }, Point { x: 208, y: 164 })
    some(:tie) => reach(Point { x: 206, y: 212 }, Point { x: 164, y: 172 })
    some(:yawn) => reach(Point { x: 214, y: 140 }, Point { x: 224, y: 78 })
    none => reach(Point { x: 192, y: 228 }, Point { x: 148, y: 240 })
  }
}

// Most gestures take just one hand.
pub fn of_left_arm(gesture: Gesture?) -> Pose {
  of_right_arm(if gesture is some(:glasses | :tie | :yawn) { gesture } else { none })
}

fn reach(elbow: Point, hand: Point) -> Pose {
  (upper, lower) = (bone(shoulder, elbow), bone(elbow, hand))

  // The forearm always swings in across the chest, and never out backward.
  bend = lower.degrees - upper.degrees + (if lower.degrees < 0.0 { 360.0 } else { 0.0 })
  Pose { upper, lower: Bone { ..lower, degrees: bend } }
}

fn bone(from: Point, to: Point) -> Bone {
  (across, down) = (to.x - from.x, to.y - from.y)
  Bone { degrees: down.atan2(across) * 180.0 / pi, length: across.hypot(down) }
}
