// Draws a quilt from its pattern, its colors and its proportions. sketch.css has the colors.
import ../../share/description { Description, Pattern }

// One block of patchwork, 12 units square, as an SVG path for each fabric but the background.
data Block { dark: Text, medium: Text, pale: Text, accent: Text }

const block_size = 12
const sashing = 1
const border = 4

pub view Sketch(quilt: Description) {
  live across = blocks_along(quilt.width, quilt.length)
  live down = blocks_along(quilt.length, quilt.width)
  live width = span(@across)
  live height = span(@down)
  live block = block_of(quilt.pattern)

  <svg
    class="sketch colorway-{quilt.colorway.name}"
    viewBox="0 0 {@width} {@height}"
    role="img"
    aria-label="A sketch: {quilt.pattern.label} in {quilt.colorway.label.lower_ascii()}"
  >
    <rect class="deep" width={@width} height={@height} rx="0.8"/>
    <rect class="medium" x="1" y="1" width={@width - 2} height={@height - 2}/>
    <rect class="ground" x="3" y="3" width={@width - 6} height={@height - 6}/>
    <rect class="stitches" x="2" y="2" width={@width - 4} height={@height - 4}/>
    for place in 0..@across * @down {
      (column, row) = (place % @across, place / @across)
      <g transform="translate({offset(column)} {offset(row)}) rotate({turn(quilt.pattern, column, row)} 6 6)">
        <path class="pale" d={@block.pale}/>
        <path class="medium" d={@block.medium}/>
        <path class="deep" d={@block.dark}/>
        <path class="accent" d={@block.accent}/>
      </g>
    }
  </svg>
}

// The longer side has five blocks, and the shorter is in proportion.
fn blocks_along(side: Int, other_side: Int) -> Int {
  if side >= other_side { 5 } else { max(1, (10 * side + other_side) / (2 * other_side)) }
}

fn offset(blocks: Int) -> Int { border + blocks * (block_size + sashing) }
fn span(blocks: Int) -> Int { offset(blocks) - sashing + border }

// Log Cabin blocks are turned so that their dark halves meet.
fn turn(pattern: Pattern, column: Int, row: Int) -> Int {
  if pattern is not :log_cabin { return 0 }
  if row % 2 == 0 { column % 2 * 90 } else { 270 - column % 2 * 90 }
}

fn block_of(pattern: Pattern) -> Block {
  match pattern {
    :ohio_star => Block {
      dark: "M4 0 6 2 4 4 2 6 0 4H4ZM8 0 6 2 10 6 12 4H8ZM4 12 6 10 2 6 0 8H4ZM8 12 6 10 10 6 12 8H8Z",
      medium: "M6 2 10 6 6 10 2 6Z",
      pale: "M0 0H4V4H0ZM8 0H12V4H8ZM0 8H4V12H0ZM8 8H12V12H8Z",
      accent: "M4 4H8V8H4Z",
    }
    :log_cabin => Block {
      dark: "M7.5 4.5H9V9H3V7.5H7.5ZM10.5 1.5H12V12H0V10.5H10.5Z",
      medium: "M9 3H10.5V10.5H1.5V9H9Z",
      pale: "M1.5 1.5H10.5V3H3V9H1.5Z",
      accent: "M4.5 4.5H7.5V7.5H4.5Z",
    }
    :flying_geese => Block {
      dark: "M0 3 3 0 6 3ZM0 9 3 6 6 9ZM6 3 9 6 12 3ZM6 9 9 12 12 9Z",
      medium: "M0 6 3 3 6 6ZM0 12 3 9 6 12ZM6 0 9 3 12 0Z",
      pale: "M6 0H12V12H6Z",
      accent: "M6 6 9 9 12 6Z",
    }
    :pinwheel => Block {
      dark: "M6 6 0 0H6ZM6 6 12 12H6Z",
      medium: "M6 6 12 0V6ZM6 6 0 12V6Z",
      pale: "M6 6V0H12ZM6 6V12H0Z",
      accent: "M6 4.8 7.2 6 6 7.2 4.8 6Z",
    }
    :nine_patch => Block {
      dark: "M0 0H4V4H0ZM8 8H12V12H8Z",
      medium: "M8 0H12V4H8ZM0 8H4V12H0Z",
      pale: "M0 0H12V12H0Z",
      accent: "M4 4H8V8H4Z",
    }
    :other => Block {
      dark: "M0 0H6L0 6ZM12 12H6L12 6Z",
      medium: "M6 0H12L6 6ZM0 12H6V6Z",
      pale: "M6 0H12V6H6ZM0 6H6V12H0Z",
      accent: "M6 6H12L6 12Z",
    }
    :churn_dash => Block {
      dark: "M4 0V4H0ZM8 0V4H12ZM0 8H4V12ZM8 8H12L8 12Z",
      medium: "M4 2H8V4H4ZM4 8H8V10H4ZM2 4H4V8H2ZM8 4H10V8H8Z",
      pale: "M4 0H8V12H4ZM0 4H12V8H0Z",
      accent: "M4 4H8V8H4Z",
    }
  }
}
