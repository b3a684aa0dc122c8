// Lays the cards out on pages, to be printed and cut up.
import ./card_text { card_columns, heading }
import ./cards { Card }

// This many lines fit on A4 and on Letter paper.
const page_lines = 60

const cut = "- ".repeat(card_columns / 2).trim_end() + "\n"

// Sheets that were written earlier are recognized by this, so it mustn't change.
pub const start = "{cut}{heading}\n"

// All the cards, between lines to cut along. A form feed keeps a card from being split over two
// pages.
pub fn lay_out(all_cards: [Card]) -> Text {
  var text = cut, lines_used = 1
  for card in all_cards {
    lines = card_text.lines_of(card)
    if lines_used > 1 and lines_used + lines.size + 1 > page_lines {
      text.add("\x0c{cut}")
      lines_used = 1
    }

    text.add("{lines.join("\n")}\n{cut}")
    lines_used += lines.size + 1
  }

  text
}
