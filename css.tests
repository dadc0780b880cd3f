const orange = Rgba { red: 255, green: 136, blue: 0, alpha: 255 }

fn with_opacity(opacity: Str) -> ColorEntry { read("rgba(255, 136, 0, {opacity})") }

fn orange_at(alpha: Int) -> ColorEntry { :color(Rgba { ..orange, alpha: u8(alpha) }) }

test "either name, in either case, takes commas or spaces, with an opacity or without" (
  color: Rgba,
) {
  name = each("rgb", "rgba", "RGB", "rGbA")
  pad = each("", " ", " \t\n ")
  (comma, slash) = each((",", ","), (" ", "/"))
  numbers = [color.red, color.green, color.blue].map(byte => "{pad}{byte}{pad}").join(comma)
  opacity = (F64(color.alpha) / 255.0).to_fixed(3)
  expect read("{name}({numbers})") == :color(Rgba { ..color, alpha: 255 })
  expect read("{name}({numbers}{slash}{pad}{opacity}{pad})") == :color(color)
}

expect read("rgb(0255, 0136, 000)") == :color(orange)

test "an opacity is a decimal or a percentage" {
  expect with_opacity(each("0", "0.0", ".0", "0%", "0.19%")) == orange_at(0)
  expect with_opacity(each(".5", "0.5", "00.50", "50%", "50.0%")) == orange_at(128)
  expect with_opacity(each("1", "1.000", "100%", "100.00%", "0.999")) == orange_at(255)
  expect with_opacity(each("1%", ".99%", ".01")) == orange_at(3)
}

test "every opacity of four places is the nearest byte, with halves going up" {
  for share in 0..=10_000 {
    expected = orange_at((share * 255 + 5000) / 10_000)
    expect with_opacity("{share / 10_000}.{(share % 10_000).zero_pad(4)}") == expected
    expect with_opacity("{share / 100}.{(share % 100).zero_pad(2)}%") == expected
  }
}

test "the fortieth place decides between two bytes" {
  for alpha in 0..255 {
    // These are the places of the halfway point, by long division.
    var places = "", left = 2 * alpha + 1
    for _ in 0..39 {
      places.add("{left * 10 / 510}")
      left = left * 10 % 510
    }

    expect with_opacity("0.{places}0") == orange_at(if left == 0 { alpha + 1 } else { alpha })
    expect with_opacity("0.{places}{"9".repeat(9)}") == orange_at(alpha + 1)
  }

  expect with_opacity("0.2{"9".repeat(40)}") == orange_at(76)
}

test "text is incomplete from its r until its closing bracket" {
  text = each("rgba(255, 136, 0, 0.3)", "RGB(255 136 0 / 30%)", "rgb(999, -1 x(/)")
  for size in 1..text.size { expect read(text[..size]) == :incomplete }
}

test "a wrong name or bracket is invalid" {
  text = each(
    "",
    "(",
    "red",
    "rgbb",
    "rgbaa",
    "r(",
    "rg(",
    "rg(1,2,3)",
    "rgb (",
    "rgb (1,2,3)",
    "rgb)",
    "rgb[",
    "hsl(0,0,0)",
    "rgb(1,2,3))",
    "rgb(1,2,3);",
    "rgb((1,2,3)",
    "rgb(1,2,3)(",
  )
  expect read(text) == :invalid
}

test "wrong numbers or separators are invalid" {
  inside = each(
    "",
    "1,2",
    "1 2",
    "1,2,3,",
    "1,,2,3",
    ",1,2,3",
    "1,2,3,1,1",
    "1,2 3",
    "1 2,3",
    "1 2 3 1",
    "1 2 3,1",
    "1,2,3/1",
    "1 2 3/",
    "1 2/1",
    "1 2 3/1/1",
    "1 2 3/1,1",
    "1 1,2,3",
    "256,0,0",
    "0,256,0",
    "0 0 256",
    "+1,2,3",
    "-0,2,3",
    "1.0,2,3",
    "1e1,2,3",
    "1%,2%,3%",
    "ff,0,0",
    "99999999999999999999,0,0",
  )
  expect read("rgb({inside})") == :invalid
}

test "a wrong opacity is invalid" {
  opacity = each(
    "1.5",
    "2",
    "50",
    "101%",
    "100.01%",
    "1.000000000000000000000001",
    "99999999999999999999",
    "-0",
    "+.5",
    "5e-1",
    "0.5e0",
    ".",
    "1.",
    "5.%",
    "%",
    "50 %",
    "50%%",
    "0. 5",
    "0 .5",
    "0.5.5",
    "none",
  )
  expect with_opacity(opacity) == :invalid
}
