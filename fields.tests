import colors

const orange = Rgba { red: 255, green: 136, blue: 0, alpha: 255 }

fn read(text: Str, has_opacity: Bool = false) -> ColorEntry { read_color(text, has_opacity) }

test "hexadecimal text may have either case, spaces around it and no #" {
  expect read(each("#ff8800", "FF8800", " #Ff8800\n", "\u{a0}ff8800")) == :color(orange)
  expect read(each("#f80", "F80")) == :color(orange)
}

test "the start of a color is incomplete" {
  expect read(each("", " ", "#", "#f", "ff", "#ff88", "#ff880")) == :incomplete
}

test "text that no more digits could mend is invalid" {
  text =
    each("#g", "##f80", "#ff88000", "#ff8800ff", "ff 880", "+f8", "-ff880", "red", "é0", "# f80")
  expect read(text) == :invalid
}

test "with opacity, four or eight digits give one, and three or six are opaque" {
  expect read("#f80", true) == :color(orange)
  expect read("#f804", true) == :color(Rgba { ..orange, alpha: 0x44 })
  expect read(each("#ff8800", "#ff8800ff"), true) == :color(orange)
  expect read(" FF88004D ", true) == :color(Rgba { ..orange, alpha: 0x4d })
  expect read(each("#", "#ff", "#ff880", "#ff88004"), true) == :incomplete
  expect read(each("#ff88004d0", "#ff88004g", "#f80g"), true) == :invalid
}

test "CSS may have spaces around it, but no #" {
  expect read(" rgb(255 136 0)\n", each(false, true)) == :color(orange)
  expect read(each("#rgb(255 136 0)", "#r"), each(false, true)) == :invalid
}

test "a color's text reads back, here and as CSS" (color: Rgba) {
  opaque = Rgba { ..color, alpha: 255 }
  expect read(hex_text(opaque)) == :color(opaque)
  expect colors.parse(hex_text(opaque)) == colors.rgb(color.red, color.green, color.blue)

  expect read(hex_text(color), true) == :color(color)
  expect colors.parse(hex_text(color))
    == colors.rgb(color.red, color.green, color.blue).with_alpha(color.alpha)
}

expect hex_text(Rgba { red: 0, green: 10, blue: 255, alpha: 255 }) == "#000aff"
expect hex_text(Rgba { red: 0, green: 10, blue: 255, alpha: 1 }) == "#000aff01"

test read_number {
  "0", :red                       => :number(0)
  " 007 ", :red                   => :number(7)
  "255", :red                     => :number(255)
  "256", :red                     => :invalid
  "360", :hue                     => :number(360)
  "101", :value                   => :invalid
  "", :red                        => :incomplete
  "-1", :red                      => :invalid
  "1.5", :red                     => :invalid
  "99999999999999999999999", :red => :invalid
}
