import ./clean { Cleaned, Settings }
import ./clutter { Step, cluttered }
import ./model
import ./samples { ads, house_text, usual }

fn snapped(text: Str, requests: List<Request>, more_styles: Str = "") -> Cleaned {
  clean.clean(house_text() + more_styles, ads([text]), Settings { ..usual, snap: requests })
}

test "only what was asked for is changed" {
  text = "<size 9.9>a</size><size 10.1>b</size><color cmyk(0,0,0,99)>c</color>"
  a = "<size 9.9>a</size>"
  b = "<size 10.1>b</size>"
  c = "<color cmyk(0, 0, 0, 99)>c</color>"
  expect snapped(text, []).texts[0] == "<para Body>{a}{b}{c}"
  expect snapped(text, [:sizes]).texts[0] == "<para Body>ab{c}"
  expect snapped(text, [:colors]).texts[0] == "<para Body>{a}{b}c"
  expect snapped(text, [:only(:size(10.1)), :colors]).texts[0] == "<para Body>{a}bc"
  expect snapped(text, [:everything]).texts[0] == "<para Body>abc"
}

test "the report says what was changed, and a tie is left alone" {
  cleaned =
    snapped("<size 9.9>a</size><size 9.5>b</size>", [:everything], "[character Small]\nsize = 9")
  expect cleaned.texts[0] == "<para Body>a<size 9.5>b</size>"
  expect cleaned.report == """
    Overrides: 2 before, 1 after.
    Changed: size 9.9 is now 10 (line 1).
    Not changed: size 9.5 is equally near 10 and 9 (line 1).
    """
}

test "by the model, every near match changes and nothing else does" (steps: List<Step>) {
  text = cluttered(steps)
  known = model.house(house_text())
  corrected = text.replace("10.2", "10").replace("#C9112E", "Brand Red")
  expect known.appearance(snapped(text, [:everything]).texts[0]) == known.appearance(corrected)
  expect known.appearance(snapped(text, []).texts[0]) == known.appearance(text)
}

test "a size that was snapped away has no say in a tie between styles" {
  styles = """
    [paragraph Small]
    based on = Body
    size = 7
    [paragraph Small Bold]
    based on = Small
    weight = bold
    [character Plain]
    weight = regular
    """
  text = "<size 7>a<weight bold>b<size {each("7", "7.1")}>c</size></weight></size>"
  expect snapped("<para Body>{text}", [:sizes], styles).texts[0]
    == "<para Small>a<char Strong>bc</char>"
  expect snapped(text, [:sizes], styles).texts[0] == "<para Small Bold><char Plain>a</char>bc"
}
