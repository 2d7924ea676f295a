// Turns a spectrum into the color that an eye would see.

pub data Color { red: u8, green: u8, blue: u8 }

pub const black = Color { red: 0, green: 0, blue: 0 }
pub const white = Color { red: 255, green: 255, blue: 255 }

// A slice of the spectrum, in nanometers, and what it adds to each channel of linear sRGB.
data Band { wavelength: F64, red: F64, green: F64, blue: F64 }

const lamp: List<Band> = balanced(List.filled_by(31, i => band_at(400.0 + 10.0 * F64(i))))

// This is Wyman, Sloan and Shirley's fit to the CIE 1931 observer.
fn band_at(wavelength: F64) -> Band {
  x = 1.056 * lobe(wavelength - 599.8, 37.9, 31.0)
    + 0.362 * lobe(wavelength - 442.0, 16.0, 26.7)
    - 0.065 * lobe(wavelength - 501.1, 20.4, 26.2)
  y = 0.821 * lobe(wavelength - 568.8, 46.9, 40.5) + 0.286 * lobe(wavelength - 530.9, 16.3, 31.1)
  z = 1.217 * lobe(wavelength - 437.0, 11.8, 36.0) + 0.681 * lobe(wavelength - 459.0, 26.0, 13.8)
  Band {
    wavelength,
    red: 3.2406 * x - 1.5372 * y - 0.4986 * z,
    green: -0.9689 * x + 1.8758 * y + 0.0415 * z,
    blue: 0.0557 * x - 0.2040 * y + 1.0570 * z,
  }
}

fn lobe(offset: F64, width_below: F64, width_above: F64) -> F64 {
  spread = offset / (if offset < 0.0 { width_below } else { width_above })
  (-0.5 * spread * spread).exp()
}

// Scales the bands so that together they make white.
fn balanced(bands: [Band]) -> List<Band> {
  bands.map(band => Band {
    wavelength: band.wavelength,
    red: band.red / bands.sum(b => b.red),
    green: band.green / bands.sum(b => b.green),
    blue: band.blue / bands.sum(b => b.blue),
  })
}

// The color of the lamp through something that passes a share, from 0 to 1, of each wavelength.
pub fn Color.of_spectrum(share_at: fn(F64) -> F64) -> Color {
  var red = 0.0, green = 0.0, blue = 0.0
  for band in lamp {
    share = share_at(band.wavelength)
    red += share * band.red
    green += share * band.green
    blue += share * band.blue
  }

  Color { red: encoded(red), green: encoded(green), blue: encoded(blue) }
}

// Applies sRGB's gamma. Some of mica's colors are purer than a screen's, and are clipped.
fn encoded(linear: F64) -> u8 {
  level = if linear <= 0.0031308 { 12.92 * linear } else { 1.055 * linear.pow(1.0 / 2.4) - 0.055 }
  u8((level * 255.0).round().to_int_clamped(0, 255))
}

pub fn Color.css(self) -> Text { "rgb({@red} {@green} {@blue})" }

expect Color.of_spectrum(_ => 1.0) == white
expect Color.of_spectrum(_ => 0.0) == black
expect Color.of_spectrum(_ => 0.5).css() == "rgb(188 188 188)"

// A rough name, for someone who can't make out the color itself.
pub fn Color.name(self) -> Text {
  (red, green, blue) = (F64(@red), F64(@green), F64(@blue))
  (most, least) = (max(red, max(green, blue)), min(red, min(green, blue)))
  if most < 20.0 { return "black" }
  if least > 220.0 { return "white" }

  degrees = (3.0.sqrt() * (green - blue)).atan2(2.0 * red - green - blue).to_degrees()
  hue = if least > 0.75 * most {
    "gray"
  } else {
    hue_name(degrees.floor_mod(360.0).to_int_clamped())
  }

  if most < 150.0 { "dark {hue}" } else { hue }
}

table hue_name(degrees: Int) -> Str {
  16..=48   => "orange"
  49..=75   => "yellow"
  76..=165  => "green"
  166..=195 => "turquoise"
  196..=228 => "blue"
  229..=255 => "indigo"
  256..=300 => "purple"
  301..=345 => "pink"
  else      => "red"
}

expect Color { red: 251, green: 97, blue: 190 }.name() == "pink"
expect Color { red: 118, green: 83, blue: 0 }.name() == "dark orange"
expect Color { red: 175, green: 196, blue: 223 }.name() == "gray"
