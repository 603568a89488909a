// Finds the boxes that reach what they name in `may_overlap`. It's done once for a frame, since
// asking for each overlap would compare all that two boxes hold again and again.
import ./frames { Frame }
import ./pairs { are_all_pairs }
import ./rules

// The positions of an asker and a box that it names, where they or their contents share a pixel.
pub type Contacts = Set<(Size, Size)>

// `overlapping` has every pair of the frame's boxes that share a pixel, unless one holds the other.
pub fn find_contacts(frame: Frame, overlapping: [(Size, Size)]) -> Contacts {
  proved require are_all_pairs(frame, overlapping)
  claim are_all_contacts(frame, result)

  var contacts = Contacts()
  if not needs_any_contact(frame) { return contacts }
  for done, (a, b) in overlapping {
    invariant all_reach(frame, contacts)
    invariant every pair in overlapping[..done] {
      has_contacts_of(frame, contacts, pair.0, pair.1, 0)
        and has_contacts_of(frame, contacts, pair.1, pair.0, 0)
    }

    add_contacts(edit contacts, frame, a, b)
    add_contacts(edit contacts, frame, b, a)
  }

  contacts
}

// Most pages only name siblings and holders, and so don't need the search.
fn needs_any_contact(frame: Frame) -> Bool {
  any asker, node in frame.nodes {
    node.may_overlap.any(name => {
      frame.position(name) is some(named) and needs_contact(frame, asker, named)
    })
  }
}

// Whether the named box has a holder that the asker could collide with.
fn needs_contact(frame: Frame, asker: Size, named: Size) -> Bool {
  not frame.are_kin(asker, frame.nodes[named].parent)
}

// Adds the contacts that `box` and its holders make, because it overlaps `other`.
fn add_contacts(edit contacts: Contacts, frame: Frame, box: Size, other: Size) {
  proved require box < frame.nodes.size and other < frame.nodes.size
  proved require rules.share_a_pixel(frame, box, other) and all_reach(frame, contacts)
  claim all_reach(frame, contacts) and every contact in old contacts { contacts.has(contact) }
  claim has_contacts_of(frame, contacts, box, other, 0)

  var asker = box
  while asker > 0 and not frame.holds(asker, other) {
    decreases asker
    invariant asker < frame.nodes.size and frame.holds(asker, box)
    invariant all_reach(frame, contacts) and every contact in old contacts { contacts.has(contact) }
    invariant has_contacts_of(frame, contacts, box, other, asker + 1)

    spec before = contacts
    names = frame.nodes[asker].may_overlap
    for done, name in names {
      invariant all_reach(frame, contacts) and every contact in before { contacts.has(contact) }
      invariant every earlier in names[..done] {
        if frame.position(earlier) is some(named) and frame.holds(named, other) {
          contacts.has((asker, named))
        }
      }

      if frame.position(name) is some(named) and frame.holds(named, other) {
        contacts.add((asker, named))
      }
    }

    asker = frame.nodes[asker].parent
  }
}

// Whether these contacts are all real, and none that's needed is missing.
pub spec fn are_all_contacts(frame: Frame, contacts: Contacts) -> Bool {
  all_reach(frame, contacts) and every asker, node in frame.nodes {
    every name in node.may_overlap {
      if frame.position(name) is some(named)
          and needs_contact(frame, asker, named)
          and rules.reaches(frame, asker, named) {
        contacts.has((asker, named))
      }
    }
  }
}

spec fn all_reach(frame: Frame, contacts: Contacts) -> Bool {
  every contact in contacts { rules.reaches(frame, contact.0, contact.1) }
}

// Whether each contact that one overlap makes is there, for the askers from position `first` on.
spec fn has_contacts_of(
  frame: Frame,
  contacts: Contacts,
  box: Size,
  other: Size,
  first: Int,
) -> Bool {
  every asker, node in frame.nodes {
    if first <= asker and frame.holds(asker, box) and not frame.holds(asker, other) {
      every name in node.may_overlap {
        if frame.position(name) is some(named) and frame.holds(named, other) {
          contacts.has((asker, named))
        }
      }
    }
  }
}
