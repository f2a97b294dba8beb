// The colors of glass. Each stands for a height in the sound wave: the cold colors are below the
// middle line, and the warm ones are above it.
import json { Json }

pub table Color | label: Str | height: Int | paint: Literal {
  cobalt        | "Cobalt"   | -3          | "#2f4fe0"
  aqua          | "Aqua"     | -2          | "#27b4e3"
  jade          | "Jade"     | -1          | "#1f9e73"
  ink           | "Ink"      | 0           | "#2a2248"
  pearl         | "Pearl"    | 1           | "#f6eedd"
  amber         | "Amber"    | 2           | "#f7ad26"
  ruby          | "Ruby"     | 3           | "#e02a4f"
}

pub Color is Json

pub const tallest = 3

claim every color: Color { -tallest <= color.height <= tallest }

// No two colors share a height, so every edge that can be seen can be heard.
claim every a: Color {
  every b: Color { a == b or a.height != b.height }
}
