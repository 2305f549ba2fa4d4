// Works out how an answer's tags are drawn, where they may overlap.
import ./answer { Tag, ThemeId }
import ./passages { Token, tokens }

// Lanes count down from the text, starting at 0.
pub data Underline { key lane: Int, theme: ThemeId }

pub data Piece { token: Token, underlines: List<Underline> }

pub fn pieces(text: Str, tags: [Tag]) -> List<Piece> {
  placed = with_lanes(tags)
  tokens(text).map(token => {
    over = placed.filter(((tag, _)) => tag.span.overlaps(token.span))
    Piece { token, underlines: over.map(((tag, lane)) => Underline { lane, theme: tag.theme }) }
  })
}

// Gives each tag the first lane that's free along its whole length.
fn with_lanes(tags: [Tag]) -> List<(Tag, Int)> {
  var placed = List<(Tag, Int)>()
  for tag in tags {
    taken = placed.filter(((other, _)) => other.span.overlaps(tag.span)).map(it => it.1)
    var lane = 0
    while taken.has(lane) { lane += 1 }
    placed.push((tag, lane))
  }

  placed
}
