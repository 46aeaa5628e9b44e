// Reading the text of a screen.

// The words of some text, with one space between each two.
pub fn squeezed(text: Str) -> Text { text.words().list().join(" ") }

// The words of each row of each panel.
pub fn panel_rows(screen: Str) -> List<Text> {
  screen.replace("│", "\n").lines().map(row => squeezed(row))
}

// The rows of the panels at the left edge that count sacks with a ×, just as they're drawn. On the
// floor that's the order book, and in the review it's "Who picked you off".
pub fn drawn_sack_rows(screen: Str) -> List<Text> {
  rows = screen.lines().filter_map(row => row.strip_prefix("│"))
  rows.map(row => Text(row.cut_text("│").0)).filter(row => row.contains("×"))
}

// The words of each price's row in the order book, from the top down.
pub fn book_rows(floor: Str) -> List<Text> { drawn_sack_rows(floor).map(row => squeezed(row)) }

// The words of each row of "Who picked you off".
pub fn culprit_rows(review: Str) -> List<Text> { drawn_sack_rows(review).map(row => squeezed(row)) }

// The words of each row that begins with a stall.
pub fn stall_rows(screen: Str) -> List<Text> {
  panel_rows(screen).filter(row => row.words().first() is some("You" | "Lena" | "Okoro" | "Mirza"))
}

// The last word in the panel, on the first row that has `title`.
pub fn figure(screen: Str, title: Str) -> Text {
  rest = screen.cut_text(title).1 else panic("there's no {title} in {screen}")
  rest.cut_text("│").0.words().last() else panic("nothing follows {title}")
}
