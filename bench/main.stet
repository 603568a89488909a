// Times a sweep of a large page. Its argument is the number of cards in a shop, each of four boxes,
// of stacked scrollers, each of 200 rows, or of slides in a strip with a title and two rows.
import layouts { Box, Rect }

const card_width = 150
const card_height = 200

fn shop(width: Int, cards: Size) -> Box {
  columns = max(1, width / card_width)
  grid = List.filled_by(cards, at => {
    (x, y) = (at % columns * width / columns, at / columns * card_height)
    Box("card {at}", Rect(x, y, card_width, card_height), [
      Box("photo {at}", Rect(x, y, card_width, 150)),
      Box("title {at}", Rect(x, y + 150, 100, 50)),
      Box("price {at}", Rect(x + 100, y + 150, 50, 50)),
    ])
  })

  Box("page", Rect(0, 0, width, cards.ceil_div(columns) * card_height), grid)
}

fn scrollers(width: Int, count: Size) -> Box {
  lists = List.filled_by(count, at => Box {
    name: "list {at}",
    rect: Rect(0, at * 100, width, 100),
    children: List.filled_by(
      200,
      row => Box("row {at}.{row}", Rect(0, at * 100 + row * 20, width, 20)),
    ),
    down: :scrolls,
  })

  Box("page", Rect(0, 0, width, count * 100), lists)
}

fn strip(width: Int, count: Size) -> Box {
  var children =
    List.filled_by(count, at => Box("slide {at}", Rect(at / 2 * 100, 40 + at % 2 * 100, 100, 100)))
  children.push(Box("title", Rect(0, 0, 100, 40)))
  Box { name: "strip", rect: Rect(0, 0, width, 240), children, across: :scrolls }
}

fn main() -> u8 {
  [job, number] = Env.args() else return usage()
  count = Size.of(number.to_int() else return usage()) else return usage()

  start = Clock.monotonic()
  found = if job == "faults" {
    layouts.find_faults(320, 1920, width => shop(width, count)).size
  } else if job == "scrollers" {
    layouts.find_faults(320, 1920, width => scrollers(width, count)).size
  } else if job == "strip" {
    layouts.find_faults(320, 1920, width => strip(width, count)).size
  } else if job == "relations" {
    layouts.track_relations(320, 1920, width => shop(width, count)).size
  } else {
    return usage()
  }

  Console.print("{job}: found {found} in {Clock.monotonic() - start}")
  0
}

fn usage() -> u8 {
  Log.line("usage: bench faults|relations|scrollers|strip COUNT")
  2
}
