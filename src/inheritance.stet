// Works out what each style sets, once it has inherited from the style that it's based on.
import ./look { Formatting }

// `parent` is a position in the same list, and may come before or after this style.
pub data Style { own: Formatting, parent: Size? }

// Following this style's parents leads around in a circle.
pub data Circular { style: Size }

pub fn resolve(styles: [Style]) -> List<Formatting> {
  require every style in styles {
    if style.parent is some(parent) { parent < styles.size }
  }

  // A style has what it sets itself, and for the rest, all that its parent ends up with.
  claim if succeeds {
    result.size == styles.size and every at, style in styles {
      result[at]
        == if style.parent is some(parent) {
          style.own.inheriting(result[parent])
        } else {
          style.own
        }
    }
  }

  var resolved = styles.map(style => style.own)
  var is_done = styles.map(style => style.parent is none)
  while is_done.find(false) is some(waiting) {
    invariant is_settled(styles, resolved, is_done)

    var has_progressed = false
    for at, style in styles {
      if not is_done[at] and style.parent is some(parent) and is_done[parent] {
        resolved[at] = style.own.inheriting(resolved[parent])
        is_done[at] = true
        has_progressed = true
      }
    }

    if not has_progressed { fail Circular { style: waiting } }
  }

  resolved
}

// Each style that's done has inherited from a parent that's done.
spec fn is_settled(styles: [Style], resolved: [Formatting], is_done: [Bool]) -> Bool {
  resolved.size == styles.size and is_done.size == styles.size and every at, style in styles {
    if style.parent is some(parent) {
      if is_done[at] {
        parent < styles.size
          and is_done[parent]
          and resolved[at] == style.own.inheriting(resolved[parent])
      }
    } else {
      resolved[at] == style.own
    }
  }
}
