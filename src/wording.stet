// The parts of a report that have to be known again when it's given back as a maze file. Each is
// written here for report.stet, beside the test that listing.stet knows it by.
import ./grid { Cell }

pub fn score_line(score: Int, bare_score: Int) -> Text {
  "Score: {score} ({bare_score} with no walls)"
}

pub fn is_score_line(words: [Str]) -> Bool {
  ["Score:", score, bare, "with", "no", "walls)"] = words else return false
  is_digits(score) and bare.strip_prefix("(") is some(digits) and is_digits(digits)
}

// How many walls of one shape a maze has.
pub data Usage { used: Int, stocked: Int, name: Str }

pub fn used_line(usages: [Usage]) -> Text {
  "Used: {usages.map(usage => "{usage.used} of {usage.stocked} {usage.name}").join(", ")}"
}

// Its first word isn't enough to tell, since a shape may be named `Used:`.
pub fn is_used_line(words: [Str]) -> Bool {
  words.first() == "Used:" and words[1..].chunks(4).all(part => {
    part is [used, "of", stocked, _] and is_digits(used) and is_digits(stocked)
  })
}

pub const column_titles: List<Text> = ["Wall", "Shape", "Adds", "Squares"]

// The hint after the last title isn't needed to know the heading.
pub fn heading() -> List<Text> {
  var cells = copy column_titles
  cells[cells.size - 1].add(" (column,row)")
  cells
}

pub fn is_heading(words: [Str]) -> Bool {
  words.first_items(column_titles.size).join(" ") == column_titles.join(" ")
}

pub fn square_name(cell: Cell) -> Text { "{cell.x + 1},{cell.y + 1}" }

pub fn is_square_name(word: Str) -> Bool {
  (column, some(row)) = word.cut(',') else return false
  is_digits(column) and is_digits(row)
}

pub fn is_digits(word: Str) -> Bool {
  not word.is_empty() and word.bytes.all(byte => byte.is_digit())
}
