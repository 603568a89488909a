#!/bin/sh
# A program that imports this package may have to prove its claims again, for its own layout
# functions and without proofs/found/. So a proof that only just passes here can stop their release.
set -eu

package=$(pwd)
folder=$(mktemp -d)
trap 'rm -rf "$folder"' EXIT
cd "$folder"
stet new shop tool empty > /dev/null
cd shop
stet add "$package" ui/layouts > /dev/null

cat > src/main.stet <<'END'
import ui/layouts { Box, Rect }

data NoFont { width: Int }

// This one is recursive, and can fail or panic.
fn nest(depth: Int, width: Int) -> Box {
  if width == 7 { fail NoFont { width } }
  if depth <= 0 { return Box("leaf", Rect(0, 0, 12 / width, 5)) }
  Box("level {depth}", Rect(0, 0, 4, 9), [nest(depth - 1, width)])
}

fn nested_faults(to: Int) -> List<layouts.Fault> {
  claim if succeeds { every at in 1..result.size { result[at - 1].from <= result[at].from } }

  layouts.find_faults(1, to, width => nest(2, width))
}

fn main() {
  for fault in nested_faults(6) { Console.print("{fault}") }

  // This one has effects.
  var calls = 0
  faults = layouts.find_faults(1, 2, width => {
    calls += 1
    Console.print("width {width}")
    Box("page", Rect(0, 0, calls, 9))
  })

  Console.print("{faults.size} faults")
}
END

cat > expected.txt <<'END'
1-2: leaf spills past the right of level 1 (worst at 1: 8 px)
1-3: level 2 spills past the right of the viewport, carrying leaf, level 1 (worst at 1: 3 px)
width 1
width 2
0 faults
END

stet prove --thorough
stet run src/main.stet > printed.txt
diff expected.txt printed.txt
