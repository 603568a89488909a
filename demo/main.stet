// Checks a shop's page that's fine on a phone and on a desktop, and has four faults in between.
import layouts { Box, Rect }

// The links replace the menu button too early, and run into the logo.
fn header(width: Int) -> Box {
  menu = if width < 480 {
    Box("menu button", Rect(width - 56, 8, 48, 48))
  } else {
    Box("links", Rect(width - 360, 8, 352, 48))
  }

  Box("header", Rect(0, 0, width, 64), [Box("logo", Rect(8, 8, 160, 48)), menu])
}

// The table has a minimum width once it's no longer laid out for a phone.
fn prices(width: Int) -> Box {
  table_width = if width < 600 { width } else { max(width, 680) }
  Box("prices", Rect(0, 64, table_width, 100), [
    Box("product", Rect(0, 64, table_width - 120, 100)),
    Box("total", Rect(table_width - 120, 64, 120, 100)),
  ])
}

// As many cards as fit go on each line. The sticker is meant to lie on top of them.
fn offers(width: Int) -> Box {
  columns = max(1, width / 300)
  var boxes = List.filled_by(4, at => {
    Box("card {at + 1}", Rect(at % columns * 300, 264 + at / columns * 200, 300, 200))
  })

  boxes.push(Box { name: "sticker", rect: Rect(10, 274, 40, 40), may_overlap: ["card 1"] })
  Box("offers", Rect(0, 264, width, 4.ceil_div(columns) * 200), boxes)
}

// One rule is for widths below 768 and the other for those above it, so neither applies there.
fn signup(width: Int) -> Box {
  button = if width != 768 { Rect(200, 164, 100, 40) } else { Rect(0, 204, 100, 40) }
  Box("signup", Rect(0, 164, width, 100), [
    Box("email", Rect(0, 164, 200, 40)),
    Box("join", button),
  ])
}

fn shop(width: Int) -> Box {
  Box("page", Rect(0, 0, width, 1064), [header(width), prices(width), signup(width), offers(width)])
}

fn main() {
  Console.print("Faults:")
  for fault in layouts.find_faults(320, 1440, shop) { Console.print("  {fault}") }

  Console.print("Where the last two cards are:")
  for span in layouts.track_relations(320, 1440, shop) {
    if span.relation is :beside("card 3", "card 4") | :above("card 3", "card 4") {
      Console.print("  {span}")
    }
  }
}
