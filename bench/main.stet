// Times a sweep of a large shop page. Its argument is the number of cards, each of four boxes.
import layouts { Box, Rect }

const card_width = 150
const card_height = 200

fn shop(width: Int, cards: Size) -> Box {
  columns = max(1, width / card_width)
  grid = List.filled_by(cards, at => {
    (x, y) = (at % columns * width / columns, at / columns * card_height)
    Box("card {at}", Rect(x, y, card_width, card_height), [
      Box("photo {at}", Rect(x, y, card_width, 150)),
      Box("title {at}", Rect(x, y + 150, 100, 50)),
      Box("price {at}", Rect(x + 100, y + 150, 50, 50)),
    ])
  })

  Box("page", Rect(0, 0, width, cards.ceil_div(columns) * card_height), grid)
}

fn main() -> u8 {
  [job, count] = Env.args() else return usage()
  cards = Size.of(count.to_int() else return usage()) else return usage()

  start = Clock.monotonic()
  found = if job == "faults" {
    layouts.find_faults(320, 1920, width => shop(width, cards)).size
  } else if job == "relations" {
    layouts.track_relations(320, 1920, width => shop(width, cards)).size
  } else {
    return usage()
  }

  Console.print("{found} {job} in {Clock.monotonic() - start}")
  0
}

fn usage() -> u8 {
  Log.line("usage: bench faults|relations CARDS")
  2
}
