import browser
import ../rules/symbol { Symbol }
import ./shapes { Pen }

// Draws a symbol around the origin.
pub fn draw_glyph(pen: Pen, symbol: Symbol, color: Str, width: F64) {
  pen.save()
  pen.scale(1.15, 1.15)
  pen.translate(-24, -24)
  pen.stroke_style = color
  pen.line_width = width
  pen.stroke(Path2D(path_of(symbol)))
  pen.restore()
}

// Each symbol is an SVG path in a square of 48, which both the canvas and the page's lists draw.
pub table path_of(symbol: Symbol) -> Literal {
  :heart     => "M24 43C12 34 5 27 5 18C5 7 20 4 24 16C28 4 43 7 43 18C43 27 36 34 24 43ZM11 19Q11 14 16 14"
  :key       => "M6 15a9 9 0 1 0 18 0a9 9 0 1 0-18 0M12 15a3 3 0 1 0 6 0a3 3 0 1 0-6 0M22 22L41 41M38 38l-5 5M32 32l-5 5"
  :ship      => "M5 34H43L36 43H12ZM23 34V3M23 5Q39 14 39 29H23M19 12Q11 19 9 29H19Z"
  :coin      => "M5 24a19 19 0 1 0 38 0a19 19 0 1 0-38 0M19 19H29V29H19ZM24 10v4M24 34v4M10 24h4M34 24h4"
  :letter    => "M5 11H43V37H5ZM5 11L20 24M43 11L28 24M20 26a4 4 0 1 0 8 0a4 4 0 1 0-8 0M5 37L15 28M43 37L33 28"
  :house     => "M4 23L24 5L44 23M9 19V41H39V19M20 41V31a4 4 0 0 1 8 0V41M33 13V7H38V17M22 18h4v4h-4Z"
  :crown     => "M9 33L5 13L16 22L24 7L32 22L43 13L39 33ZM9 39H39M24 25v2"
  :cup       => "M12 6H36C37 20 32 27 24 28C16 27 11 20 12 6ZM13 14Q19 11 24 14T35 14M24 28V38M14 43Q24 34 34 43Z"
  :acorn     => "M9 22C9 7 39 7 39 22ZM12 22C12 34 17 39 24 44C31 39 36 34 36 22M24 11Q24 6 28 4M18 15l-2 3M25 15l-2 3M32 15l-2 3"
  :eye       => "M3 27Q24 5 45 27Q24 47 3 27ZM17 26a7 7 0 1 0 14 0a7 7 0 1 0-14 0M24 25v2M24 10V5M13 13L10 9M35 13L38 9"
  :serpent   => "M6 37Q10 43 22 43C40 43 40 28 24 26C8 24 9 8 25 9M25 9C27 3 37 5 38 10C35 15 26 15 25 9ZM38 10h4l3-2M42 10l3 3"
  :dagger    => "M42 6L38 18L22 32L16 26L30 10ZM19 29L33 15M11 22L26 37M18 30L11 37M6 39a3 3 0 1 0 6 0a3 3 0 1 0-6 0"
  :storm     => "M14 30C2 30 2 16 13 15C15 2 33 3 34 15C46 14 47 30 35 30M26 20L19 33H29L22 45M12 36l-2 5M37 36l-2 5"
  :hourglass => "M11 5H37M11 43H37M14 5C14 18 22 19 22 24S14 30 14 43M34 5C34 18 26 19 26 24S34 30 34 43M20 13h8M19 39l5-5l5 5"
}
