// How a character looks, and the formatting that changes a look.
import ./color { Color }

pub type Points = Decimal(6)
pub type TypeSize = Points where it > 0
pub type Weight = Int where 1 <= it <= 1000  // This is OpenType's range.

pub type Attribute = font | size | weight | color
pub type Value = font(Text) | size(TypeSize) | weight(Weight) | color(Color)

pub fn Value.attribute(self) -> Attribute {
  match self {
    :font(_) => :font
    :size(_) => :size
    :weight(_) => :weight
    :color(_) => :color
  }
}

// All that there is to a character's appearance.
pub data Look { font: Text, size: TypeSize, weight: Weight, color: Color }

pub spec fn Look.get(self, attribute: Attribute) -> Value {
  match attribute {
    :font => :font(@font)
    :size => :size(@size)
    :weight => :weight(@weight)
    :color => :color(@color)
  }
}

// What a style or some manual tags set. An attribute that's none shows through from below.
pub data Formatting {
  font: Text? = none,
  size: TypeSize? = none,
  weight: Weight? = none,
  color: Color? = none,
}

pub fn Formatting.get(self, attribute: Attribute) -> Value? {
  claim if result is some(value) { value.attribute() == attribute }

  match attribute {
    :font => :font(try @font)
    :size => :size(try @size)
    :weight => :weight(try @weight)
    :color => :color(try @color)
  }
}

pub fn Formatting.set(edit self, value: Value) {
  claim every attribute: Attribute {
    @get(attribute)
      == if attribute == value.attribute() { value } else { (old self).get(attribute) }
  }

  match value {
    :font(font) => @font = font
    :size(size) => @size = size
    :weight(weight) => @weight = weight
    :color(color) => @color = color
  }
}

pub fn Formatting.values(self) -> List<Value> {
  Attribute.all.filter_map(attribute => @get(attribute))
}

pub fn Formatting.count(self) -> Int {
  claim result == Attribute.all.count(attribute => @get(attribute) is not none)

  one_if(@font is not none)
    + one_if(@size is not none)
    + one_if(@weight is not none)
    + one_if(@color is not none)
}

// Fills in whatever this doesn't set from the style that it's based on.
pub fn Formatting.inheriting(self, parent: Formatting) -> Formatting {
  claim every attribute: Attribute {
    result.get(attribute) == (@get(attribute) else parent.get(attribute))
  }

  Formatting {
    font: @font else parent.font,
    size: @size else parent.size,
    weight: @weight else parent.weight,
    color: @color else parent.color,
  }
}

// Returns none unless every attribute is set.
pub fn Formatting.to_look(self) -> Look? {
  claim (result is not none) == (@count() == 4)
  claim if result is some(complete) {
    every attribute: Attribute { @get(attribute) == complete.get(attribute) }
  }

  Look { font: try @font, size: try @size, weight: try @weight, color: try @color }
}

pub fn Look.to_formatting(self) -> Formatting {
  claim result.to_look() == self

  Formatting { font: @font, size: @size, weight: @weight, color: @color }
}

pub fn Look.formatted(self, formatting: Formatting) -> Look {
  // What's set wins, and the rest shows through.
  claim every attribute: Attribute {
    result.get(attribute) == (formatting.get(attribute) else @get(attribute))
  }

  Look {
    font: formatting.font else @font,
    size: formatting.size else @size,
    weight: formatting.weight else @weight,
    color: formatting.color else @color,
  }
}

// In how many attributes two looks differ.
pub spec fn Look.differences(self, other: Look) -> Int {
  Attribute.all.count(attribute => @get(attribute) != other.get(attribute))
}

// Which attributes two looks differ in, with a bit for each.
pub fn Look.mismatch(self, other: Look) -> Int {
  claim 0 <= result < 16

  one_if(@font != other.font)
    + 2 * one_if(@size != other.size)
    + 4 * one_if(@weight != other.weight)
    + 8 * one_if(@color != other.color)
}

// The manual formatting that turns this look into the wanted one.
pub fn Look.overrides_for(self, wanted: Look) -> Formatting {
  // The overrides give exactly the wanted look, and no fewer would.
  claim @formatted(result) == wanted
  claim every other: Formatting {
    if @formatted(other) == wanted { result.count() <= other.count() }
  }

  claim result.count() == @differences(wanted)

  Formatting {
    font: if @font == wanted.font { none } else { wanted.font },
    size: if @size == wanted.size { none } else { wanted.size },
    weight: if @weight == wanted.weight { none } else { wanted.weight },
    color: if @color == wanted.color { none } else { wanted.color },
  }
}

fn one_if(condition: Bool) -> Int {
  if condition { 1 } else { 0 }
}
