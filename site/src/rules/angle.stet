// The directions that a grain or a filter can take.

pub const notch = 15

// Degrees counterclockwise from level. A grain is a line and not an arrow, so a half turn brings it
// back to the same Angle.
pub type Angle = Int where 0 <= it < 180 and it % notch == 0

pub const all_angles: List<Angle> = [0, 15, 30, 45, 60, 75, 90, 105, 120, 135, 150, 165]

pub fn turned(angle: Angle, degrees: Int) -> Angle {
  require degrees % notch == 0
  claim (result - angle - degrees) % 180 == 0

  (angle + degrees.floor_mod(180)) % 180
}

pub fn nearest_angle(degrees: F64) -> Angle {
  notches = (degrees.floor_mod(180.0) / F64(notch)).round().to_int_clamped(0, 180 / notch)
  turned(0, notches * notch)
}

expect turned(165, 30) == 15 and turned(0, -15) == 165 and turned(45, 180) == 45
expect nearest_angle(37.0) == 30 and nearest_angle(38.0) == 45
expect nearest_angle(176.0) == 0 and nearest_angle(-44.0) == 135 and nearest_angle(210.0) == 30
