import colors

const orange = Rgb { red: 255, green: 136, blue: 0 }

fn read(text: Str) -> HexEntry { read_hex(hex_digits(text)) }

test "hexadecimal text may have either case, spaces around it and no #" {
  expect read(each("#ff8800", "FF8800", " #Ff8800\n", "\u{a0}ff8800")) == :color(orange)
  expect read(each("#f80", "F80")) == :shorthand(orange)
}

test "the start of a color is incomplete" {
  expect read(each("", " ", "#", "#f", "ff", "#ff88", "#ff880")) == :incomplete
}

test "text that no more digits could mend is invalid" {
  text =
    each("#g", "##f80", "#ff88000", "#ff8800ff", "ff 880", "+f8", "-ff880", "red", "é0", "# f80")
  expect read(text) == :invalid
}

test "a color's text reads back, here and as CSS" (color: Rgb) {
  expect read(hex_text(color)) == :color(color)
  expect colors.parse(hex_text(color)) == colors.rgb(color.red, color.green, color.blue)
}

expect hex_text(Rgb { red: 0, green: 10, blue: 255 }) == "#000aff"

test read_number {
  "0", :red                       => :number(0)
  " 007 ", :red                   => :number(7)
  "255", :red                     => :number(255)
  "256", :red                     => :invalid
  "360", :hue                     => :number(360)
  "101", :value                   => :invalid
  "", :red                        => :incomplete
  "-1", :red                      => :invalid
  "1.5", :red                     => :invalid
  "99999999999999999999999", :red => :invalid
}
