// Tries every short chain of nested boxes, and asks what a user would make of its spills. Nothing
// here knows the rule for which box carries which.
import layouts { Bounds, Box, Fault, Rect, Side, viewport }

const screen = 100

// `reach` is how far past the edge of the screen a box goes. It's named by its place in the chain.
data Link { reach: Int, stays_in: Bounds }

fn chains(size: Int) -> List<List<Link>> {
  if size == 0 { return [[]] }
  links = [0, 10, 20, 30].flat_map(reach => Bounds.all.map(stays_in => Link { reach, stays_in }))
  chains(size - 1).flat_map(chain => links.map(link => chain + [link]))
}

fn tree(chain: [Link], side: Side, at: Size = 0) -> Box {
  Link { reach, stays_in } = chain[at]
  Box {
    name: "{at}",
    rect: Rect(if side == :left { -reach } else { 0 }, 0, screen + reach, 10),
    children: if at + 1 < chain.size { [tree(chain, side, at + 1)] } else { [] },
    stays_in,
  }
}

fn reach_of(chain: [Link], name: Str) -> Int {
  if name == viewport { 0 } else { chain[name.to_int() else panic("no box is {name}")].reach }
}

// Whether a box is on the screen once all the boxes that the faults name are back in their
// containers.
fn is_brought_back(chain: [Link], faults: [Fault], name: Str) -> Bool {
  reach_of(chain, name) == 0 or faults.any(fault => {
    fault.problem is :spill(box, container, _)
      and (box == name or fault.related.has(name))
      and is_brought_back(chain, faults, container)
  })
}

test "mending the faults brings back every box that has to stay in the viewport" {
  side = each(Side.left, Side.right)
  all = chains(4)
  left_off_screen = all.first_where(chain => {
    faults = layouts.find_faults(screen, screen, _ => tree(chain, side))
    [0, 1, 2, 3].any(at => {
      chain[at].stays_in == :viewport and not is_brought_back(chain, faults, "{at}")
    })
  })

  expect left_off_screen is none
}

test "a box that has to stay in the viewport isn't blamed for what takes it off the screen" {
  side = each(Side.left, Side.right)
  all = chains(4)
  blamed = all.first_where(chain => {
    faults = layouts.find_faults(screen, screen, _ => tree(chain, side))
    [1, 2, 3].any(at => {
      is_taken_off = chain[at].stays_in == :viewport and faults.any(fault => {
        fault.problem is :spill(holder, container, _)
          and holder < "{at}"
          and reach_of(chain, container) == 0
          and 0 < chain[at].reach <= reach_of(chain, holder)
      })

      is_listed = faults.any(fault => fault.related.has("{at}"))
      has_fault = faults.any(fault => fault.problem == :spill("{at}", viewport, side))
      is_taken_off and (has_fault or not is_listed)
    })
  })

  expect blamed is none
}
