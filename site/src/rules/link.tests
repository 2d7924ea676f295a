import bytes { Bytes }
import ../helpers/fixtures { buried_disc, disc_at, nine_discs, plain_design, two_moons }
import ./cut { Cut }
import ./draft { Draft }

// These are written as a Design is, but have none of its limits.
data LooseFlake { sheets: Int, grain: Int }
data LoosePlan { title: Text, snapshot_limit: Int, cuts: List<Cut> }
data LooseDesign is Bytes { plan: LoosePlan, flakes: List<LooseFlake> }

fn loose_moons(sheets: Int, snapshot_limit: Int) -> Text {
  sealed(bytes.encode(LooseDesign {
    plan: LoosePlan { title: "Two moons", snapshot_limit, cuts: Draft().cuts },
    flakes: [LooseFlake { sheets, grain: 30 }, LooseFlake { sheets: 5, grain: 120 }],
  }))
}

// Each is well formed, but is for a window that the studio couldn't hide. They're kept here,
// since only this file's tests can seal a code.
pub fn unhideable_codes() -> List<Text> {
  [
    code_of(plain_design(buried_disc)),
    code_of(plain_design(nine_discs + [disc_at(:small, 75, 0)])),
    loose_moons(0, 3),
    code_of(plain_design([disc_at(:medium, -25, 0), disc_at(:medium, 70, 0)])),
    loose_moons(7, 7),
    loose_moons(7, 2),
    code_of(two_moons(" ")),
  ]
}

test "a link gives back its design" (design: Design) { expect design_in(code_of(design)) == design }

test "a well-formed link has no game if the studio couldn't hide its window" {
  expect loose_moons(7, 3) == code_of(two_moons())
  expect design_in(each(unhideable_codes())).map(design => design.game() is not none) != true
}

test "a link that's cut short anywhere, or has any one character changed, has no design" {
  code = code_of(two_moons())
  for size in 0..code.size {
    expect design_in(code[..size]) is none
    other = if code[size] == 'A' { "B" } else { "A" }
    expect design_in("{code[..size]}{other}{code[size + 1..]}") is none
  }
}

test "a link shows no words or numbers of its window" {
  code = code_of(two_moons()).lower_ascii()
  expect not ["two", "moons", "sheets", "grain", "120"].any(word => code.contains(word))
}

test "a link that has been sent still opens" {
  sent = "gi5C2XCiAizhl_AYHgcYeAWD7SRsLbmVA0lUd28gbW9vbnOiBTFDH4fmnout-LIAwGwJwNniOBgAAMBsCcDZ4hgZAAgkc3AZ"
  expect design_in(sent) == two_moons()
}
