// What the board says about a quilt. Anyone may read all of it.

pub type Title = Text
  where not it.is_blank() and it.char_count() <= 80, "Enter a title of up to 80 characters."

pub type Story = Text where it.char_count() <= 2_000, "Keep the story to 2,000 characters."
pub type Inches = Int where 1 <= it <= 300, "Enter a whole number of inches, from 1 to 300."

// A pattern and a colorway are for the sketch that stands in for a photo.
pub table Pattern | label: Str {
  ohio_star       | "Ohio Star"
  log_cabin       | "Log Cabin"
  flying_geese    | "Flying Geese"
  pinwheel        | "Pinwheel"
  nine_patch      | "Nine Patch"
  churn_dash      | "Churn Dash"
  other           | "Patchwork"
}

pub table Colorway | label: Str {
  indigo           | "Indigo"
  madder           | "Madder red"
  meadow           | "Meadow green"
  harvest          | "Harvest gold"
  plum             | "Plum"
  slate            | "Slate"
}

pub data Description {
  title: Title,
  story: Story = "",
  width: Inches,
  length: Inches,
  pattern: Pattern = :ohio_star,
  colorway: Colorway = :indigo,
}
