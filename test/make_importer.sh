# Makes a separate program that imports this package, in a temporary folder, and goes into it.
# Other scripts read this with `.`, from the package's folder.

package=$(pwd)
folder=$(mktemp -d)
trap 'rm -rf "$folder"' EXIT
cd "$folder"
stet new shop tool empty > /dev/null
cd shop
stet add "$package" ui/layouts > /dev/null

cat > src/main.stet <<'END'
import ui/layouts { Box, Rect }

data NoFont { width: Int }

// This one is recursive, and can fail or panic.
fn nest(depth: Int, width: Int) -> Box {
  if width == 7 { fail NoFont { width } }
  if depth <= 0 { return Box("leaf", Rect(0, 0, 12 / width, 5)) }
  Box("level {depth}", Rect(0, 0, 4, 9), [nest(depth - 1, width)])
}

fn nested_faults(to: Int) -> List<layouts.Fault> {
  claim if succeeds { every at in 1..result.size { result[at - 1].from <= result[at].from } }

  layouts.find_faults(1, to, width => nest(2, width))
}

fn main() {
  for fault in nested_faults(6) { Console.print("{fault}") }

  // This one has effects.
  var calls = 0
  faults = layouts.find_faults(1, 2, width => {
    calls += 1
    Console.print("width {width}")
    Box("page", Rect(0, 0, calls, 9))
  })

  Console.print("{faults.size} faults")
}
END
