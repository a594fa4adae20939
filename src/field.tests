fn bytes_of(picture: Str, usage: Usage = :display) -> Int? { of(picture, usage, false)?.bytes }

fn resize(picture: Str, positions: Int, usage: Usage = :display) -> Text? {
  field = try (try of(picture, usage, false)).resized(positions)
  "{field.picture} {field.bytes}"
}

test "a displayed field gets its size from its picture" {
  expect bytes_of("X(30)") == 30 and bytes_of("xxx") == 3 and bytes_of("S9(7)V99") == 9
  expect bytes_of("$ZZ,ZZ9.99CR") == 12 and bytes_of("9(3)PPP") == 3 and bytes_of("XX9(6)") == 8
  expect bytes_of("N(10)") == 20 and bytes_of("9(4)", :national) == 8
}

test "a packed, binary or floating-point field has the size that IBM gives it" {
  expect [1, 2, 3, 8, 9].map(n => bytes_of("S9({n})", :packed)) == [1, 2, 2, 5, 5]
  expect [4, 5, 9, 10, 18].map(n => bytes_of("9({n})", :binary)) == [2, 4, 4, 8, 8]
  expect bytes_of("S9(7)V99", :packed) == 5 and bytes_of("", :without_picture(8)) == 8
}

test "a separate sign takes a byte, but only in a signed, displayed number" {
  expect of("S9(4)", :display, true)?.bytes == 5
  expect of("9(4)", :display, true)?.bytes == 4
  expect of("S9(4)", :packed, true)?.bytes == 3
}

test "malformed pictures are refused" {
  picture = each("", "X(", "X()", "X(0)", "(3)", "Q", "é", "S", "9(32)", "X(99999999999999999999)")
  expect bytes_of(picture) is none
  expect bytes_of("X(999999999)X") is none and bytes_of("N(999999999)") is none
  expect bytes_of("X(4)", :packed) is none and bytes_of("9(19)", :binary) is none
}

test "resizing keeps the sign, the decimals and the way that the picture was written" {
  expect resize("S9(7)V99", 9, :packed) == "S9(9)V99 6"
  expect resize("X(008)", 12) == "X(012) 12"
  expect resize("X(10)", 6) == "X(6) 6"
  expect resize("s999v9(2)", 5) == "s9(5)v9(2) 7"
  expect resize("xx", 3) == "x(3) 3"
  expect resize("V99", 1) == "9(1)V99 3"
}

test "a field can't be resized if it has a special form, or past its limit of digits" {
  expect resize(each("Z(7)9", "XX99", "99PP", "N(4)"), 12) is none
  expect resize("9(8)V9", 31) is none and resize("9(8)", 19, :binary) is none
}

test "a resized picture reads back as the same field" {
  (picture, usage) = each(
    ("X(04)", Usage.display),
    ("S99V9", Usage.display),
    ("SV9(3)", Usage.packed),
    ("9(4)V", Usage.binary),
  )
  separates_sign = each(false, true)
  field = of(picture, usage, separates_sign)?.resized(each(1..=18)) else panic("it's in range")
  expect of(field.picture, usage, separates_sign) == field
}

test "any picture that's accepted reads back the same once resized, however it's mistyped" {
  parts = ["", "S", "s(2)", "V", "v(1)", "P", "9", "9(02)", "X", "A"]
  usage = each(Usage.display, Usage.packed)
  for n in 0..10_000 {
    picture = [1, 10, 100, 1000].map(unit => parts[n / unit % 10]).join("")
    field = of(picture, usage, true)?.resized(7) else continue
    expect of(field.picture, usage, true) == field
  }
}

test "a picture has at most 50 characters" {
  expect bytes_of("X".repeat(50)) == 50 and bytes_of("X".repeat(51)) is none
  expect resize("9V9({1.zero_pad(45)})", 2) is none
}
