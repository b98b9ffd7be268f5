test parse {
  "#C8102E"               => :rgb(200, 16, 46)
  "#c8102e"               => :rgb(200, 16, 46)
  "#F0a"                  => :rgb(255, 0, 170)
  "cmyk(0, 100, 80.5, 5)" => :cmyk(0, 100, 80.5, 5)
  "CMYK(0%,100%,80%,5%)"  => :cmyk(0, 100, 80, 5)
}

test "a color that's misspelled, out of range or too precise is refused" {
  expect parse(each("", "#", "#12345", "#+12345", "#GGGGGG", "#FFFFFFFFFFFFFFFFFF", "red")) is none
  expect parse(each("cmyk(0,0,0)", "cmyk(0,0,0,0,0)", "cmyk(0,0,0,0", "cmyk(0,0,0,)")) is none
  expect parse(each("cmyk(0,0,0,101)", "cmyk(-1,0,0,0)", "cmyk(0,0,0,0.1234567)")) is none
}

test "a color reads back as it was written" (color: Color) {
  expect parse(color.spelling()) == color
}
