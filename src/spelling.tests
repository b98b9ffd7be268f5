import ./color { Color }

fn house() -> Palette {
  var colors = Map<Text, Color>()
  colors["Brand Red"] = :rgb(200, 16, 46)
  colors["Sale Red"] = :rgb(200, 16, 46)
  Palette { colors }
}

fn respelled(attribute: Attribute, text: Str) -> Text? {
  spell(house(), try parse(house(), attribute, text))
}

test respelled {
  :font, "Gill Sans"            => "Gill Sans"
  :font, ""                     => none
  :font, "a>b"                  => none
  :font, "a\u{1B}[2J"           => none
  :font, "Caslon #540"          => "Caslon #540"
  :font, "Garamond #body"       => "Garamond #body"
  :font, "C# ## Sans"           => "C# ## Sans"
  :font, "a\u{A0}# b"           => "a\u{A0}# b"
  :font, "a # b"                => none
  :font, "a\t#\tb"              => none
  :font, "a #"                  => none
  :font, "# a"                  => none
  :font, "#"                    => none
  :size, "100"                  => "100"
  :size, "12.50 pt"             => "12.5"
  :size, "11.999999"            => "11.999999"
  :size, "11.9999999"           => none
  :size, "0"                    => none
  :size, "-3"                   => none
  :size, "99999999999999999999" => none
  :weight, "700"                => "bold"
  :weight, "Bold"               => "bold"
  :weight, "450"                => "450"
  :weight, "1001"               => none
  :color, "#c8102e"             => "Brand Red"
  :color, "Sale Red"            => "Brand Red"
  :color, "#c8102f"             => "#C8102F"
  :color, "Brand"               => none
  :color, "brand red"           => none
  :color, "Teal"                => none
}

test "a value reads back as it was written" (value: Value) {
  is_refused =
    value is :font(name) and (not is_name(name) or " {name} ".replace("\t", " ").contains(" # "))
  read_back = parse(house(), value.attribute(), spell(house(), value))
  expect if is_refused { read_back is none } else { read_back == value }
}

test "each weight's name stands for its number" {
  (name, number) = each(
    ("thin", 100),
    ("extralight", 200),
    ("light", 300),
    ("regular", 400),
    ("medium", 500),
    ("semibold", 600),
    ("bold", 700),
    ("extrabold", 800),
    ("black", 900),
  )
  expect respelled(:weight, "{number}") == name
  expect parse_weight(name) == number
}
