import ./copy_reader
import ./report
import ./samples { house, one_copy, usual }
import ./sheet_reader

fn reported(text: Str, more_styles: Str = "") -> List<Text> {
  styles = house(more_styles)
  find(styles, copy_reader.parse(styles, text).paragraphs, usual.tolerance)
    .map(miss => report.near_match(styles, one_copy(), miss, none))
}

test "a near match is reported once, with each line that has it" {
  expect reported("<size 9.9>a<color #C9112E>b</color></size>\nc\n<size 9.90>d</size>") == [
    "Not changed: size 9.9 is near 10 (lines 1, 3).",
    "Not changed: color #C9112E is near Brand Red (line 1).",
  ]
}

test "a color is a house one if it has a name, or if any style sets it" {
  sheet = each(
    "[colors]\nTeal = #008080",
    "[paragraph A]\nbased on = Body\ncolor = #008080",
    "[character A]\ncolor = #008080",
  )
  styles =
    sheet_reader.parse("[paragraph Body]\nfont = F\nsize = 10\nweight = 400\ncolor = #000\n{sheet}")
  paragraphs = copy_reader.parse(styles, "<color #008081>a</color>").paragraphs
  expect find(styles, paragraphs, usual.tolerance) == [
    NearMatch {
      found: :color(:rgb(0, 128, 129)),
      nearest: [:color(:rgb(0, 128, 128))],
      lines: [1],
    },
  ]
}

test "the tolerance itself is near, and anything beyond it isn't" {
  expect reported("<size {each("9.5", "10.5")}>a</size>").size == 1
  expect reported("<size {each("9.499999", "10.500001")}>a</size>").is_empty()
  expect reported("<color {each("#CF102E", "cmyk(3,0,0,97)")}>a</color>").size == 1
  expect reported("<color {each("#D0102E", "cmyk(3.000001,0,0,100)", "#000")}>a</color>").is_empty()
}

test "a house value isn't a near match to another house value" {
  small = "[character Small]\nsize = 9.8\ncolor = #C9112E"
  expect reported("<size 9.8><color #C9112E>a</color></size>", small).is_empty()
}

test "the nearest house value is named, or all of them in a tie" {
  expect reported("<size 9.7>a</size><size 9.75>b</size>", "[character Small]\nsize = 9.5") == [
    "Not changed: size 9.7 is near 9.5 (line 1).",
    "Not changed: size 9.75 is equally near 10 and 9.5 (line 1).",
  ]
}

test "a tag that no character shows isn't reported" {
  expect reported("<size 9.9><size 10>a</size></size>").is_empty()
}
