// Generated transformations, and a model of what they change. It uses none of the library.

import ../src/model { Tree }

pub type Count = Int where 0 <= it <= 3

// A transformation among x and y, which hold 1 unit of fat, and z, which holds 2. `bundles` of z
// are made from x or, if `from_y`, from y. `swapped` units of y turn into x, and `seeds` of y come
// back.
pub data Step { bundles: Count, from_y: Bool, swapped: Count, seeds: Count, rate: Tree }

pub fn Step.source(self, name: Str, rate: Str) -> Text {
  var consumed = "{@seeds + 1} y", produced = "{@seeds + 1} y"
  if @bundles > 0 {
    consumed.add(" + {2 * @bundles} {if @from_y { "y" } else { "x" }}")
    produced.add(" + {@bundles} z")
  }

  if @swapped > 0 {
    consumed.add(" + {@swapped} y")
    produced.add(" + {@swapped} x")
  }

  "{name}: {consumed} -> {produced} at {rate}\n"
}

pub fn Step.changes(self) -> [F64; 3] {
  (x_used, y_used) = if @from_y { (0, 2 * @bundles) } else { (2 * @bundles, 0) }
  [F64(@swapped - x_used), F64(-@swapped - y_used), F64(@bundles)]
}
