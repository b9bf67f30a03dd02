// How much of a paragraph the page shows where it only has to be recognised.
import unicode

const quoted_columns = 80

// This ends with "…" if anything was cut.
pub fn quoted(text: Str) -> Text { unicode.truncate(text, quoted_columns) }

pub fn quoted_on_one_line(text: Str) -> Text { quoted(text.replace("\n", " ")) }

// The style sheet cuts an `.excerpt` to fit its row, so these only have to be enough to fill one.
const side_list_bytes = 80
const reordering_bytes = 160

pub fn for_side_list(text: Str) -> Text { text.first_bytes(side_list_bytes) }

pub fn for_reordering(text: Str) -> Text { text.first_bytes(reordering_bytes) }
