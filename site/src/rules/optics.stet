// What polarized light does on its way through mica, by Jones calculus. It goes from the lamp
// through the bottom filter, each flake in turn, the test flake if that's in, and the top filter.
import math { pi }
import ./angle { Angle, turned }
import ./color { Color }

pub const max_sheets = 9

// How far one sheet holds back the light that vibrates along its grain, in nanometers. It's the
// quarter wave of a geologist's mica plate.
const delay_per_sheet = 145.0
const test_flake_sheets = 1

pub type Sheets = Int where 1 <= it <= max_sheets

pub data Flake { sheets: Sheets, grain: Angle }

// Where a flake lies alone, only the test flake can tell it from its twin.
pub fn Flake.twin(self) -> Flake { Flake { sheets: @sheets, grain: turned(@grain, 90) } }

// Where the two filters stand, and the test flake's grain if it's in.
pub data Setting { bottom: Angle = 0, top: Angle = 90, test_flake: Angle? = none }

// A Setting in any number of degrees, for rings that are still on their way to a notch.
pub data Pose { bottom: F64, top: F64, test_flake: F64? = none }

pub fn Setting.pose(self) -> Pose {
  Pose { bottom: F64(@bottom), top: F64(@top), test_flake: @test_flake.map(grain => F64(grain)) }
}

// The color where these flakes lie over one another, lowest first.
pub fn color_of(layers: [Flake], pose: Pose) -> Color {
  Color.of_spectrum(wavelength => share_passed(layers, pose, wavelength))
}

fn share_passed(layers: [Flake], pose: Pose, wavelength: F64) -> F64 {
  var wave = Wave { real: Field.along(pose.bottom), imaginary: Field { x: 0.0, y: 0.0 } }
  for flake in layers {
    wave = wave.through(flake.sheets, F64(flake.grain), wavelength)
  }

  if pose.test_flake is some(grain) { wave = wave.through(test_flake_sheets, grain, wavelength) }
  top = Field.along(pose.top)
  wave.real.dot(top).powi(2) + wave.imaginary.dot(top).powi(2)
}

data Field { x: F64, y: F64 }

// A Jones vector, split into its real and imaginary parts.
data Wave { real: Field, imaginary: Field }

// A flake's Jones matrix is cos(h) + i sin(h) M, where h is half of the phase by which it delays
// the light, and M is a mirror along its grain.
fn Wave.through(self, sheets: Int, grain: F64, wavelength: F64) -> Wave {
  half_phase = pi * F64(sheets) * delay_per_sheet / wavelength
  (cos, sin) = (half_phase.cos(), half_phase.sin())
  Wave {
    real: blend(cos, @real, -sin, @imaginary.mirrored(grain)),
    imaginary: blend(cos, @imaginary, sin, @real.mirrored(grain)),
  }
}

fn Field.along(degrees: F64) -> Field {
  Field { x: degrees.to_radians().cos(), y: degrees.to_radians().sin() }
}

// A quarter turn of the mirror only changes the sign. Doing that by hand keeps it exact, so that
// rounding can't separate two stacks that physics says are alike.
fn Field.mirrored(self, degrees: F64) -> Field {
  (sign, rest) = if degrees < 90.0 { (1.0, degrees) } else { (-1.0, degrees - 90.0) }
  twice = Field.along(2.0 * rest)
  Field { x: sign * (twice.x * @x + twice.y * @y), y: sign * (twice.y * @x - twice.x * @y) }
}

fn Field.dot(self, other: Field) -> F64 { @x * other.x + @y * other.y }

fn blend(weight_a: F64, a: Field, weight_b: F64, b: Field) -> Field {
  Field { x: weight_a * a.x + weight_b * b.x, y: weight_a * a.y + weight_b * b.y }
}
