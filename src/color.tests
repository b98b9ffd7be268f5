test parse {
  "#C8102E"               => :rgb(200, 16, 46)
  "#c8102e"               => :rgb(200, 16, 46)
  "#F0a"                  => :rgb(255, 0, 170)
  "cmyk(0, 100, 80.5, 5)" => :cmyk(0, 100, 80.5, 5)
  "CMYK(0%,100%,80%,5%)"  => :cmyk(0, 100, 80, 5)
}

test "a color that's misspelled, out of range or too precise is refused" {
  expect parse(each("", "#", "#12345", "#+12345", "#GGGGGG", "#FFFFFFFFFFFFFFFFFF", "red")) is none
  expect parse(each("cmyk(0,0,0)", "cmyk(0,0,0,0,0)", "cmyk(0,0,0,0", "cmyk(0,0,0,)")) is none
  expect parse(each("cmyk(0,0,0,101)", "cmyk(-1,0,0,0)", "cmyk(0,0,0,0.1234567)")) is none
}

test "a color reads back as it was written" (color: Color) {
  expect parse(color.spelling()) == color
}

test "the distance between colors is that of the channel that differs most" {
  expect Color.rgb(0, 0, 0).distance(each(:rgb(51, 1, 2), :rgb(1, 51, 2), :rgb(1, 2, 51))) == 20
  expect Color.rgb(255, 0, 0).distance(:rgb(0, 0, 0)) == 100
  other: Color = each(:cmyk(2, 5, 5, 6), :cmyk(5, 8, 5, 6), :cmyk(5, 5, 2, 6), :cmyk(6, 5, 5, 8))
  expect Color.cmyk(5, 5, 5, 5).distance(other) == 3
  expect Color.rgb(0, 0, 0).distance(:cmyk(0, 0, 0, 100)) is none
}
