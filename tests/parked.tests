// Boxes that stay in nothing, and are wholly off their screen where nobody can scroll.
import layouts { Box, Rect }
import ./helpers { page, report }

fn loose(take name: Text, rect: Rect) -> Box { Box { name, rect, stays_in: :nothing } }

fn cards(width: Int) -> List<Box> {
  columns = width / 200
  List.filled_by(
    3,
    at => Box("abc"[at..at + 1], Rect(at % columns * 200, at / columns * 100, 200, 100)),
  )
}

test "a parked toast neither hides a wrap nor makes one up" {
  expect report(320, 1440, width => {
    page(width, cards(width) + [loose("toast", Rect(width, 120, 200, 40))])
  }) == ["400-599: c wraps alone below a, b (worst at 400: a row of 2)"]
}

test "a parked skip link doesn't make a row with the logo" {
  expect report(320, 1440, width => page(width, [
    Box("logo", Rect(0, 0, 100, 40)),
    loose("skip", Rect(-9999, 0, 100, 40)),
    Box("nav", if width < 400 { Rect(0, 40, 300, 40) } else { Rect(100, 0, 300, 40) }),
  ])) == []
}
