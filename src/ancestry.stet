// Some kinds and those above them. Its time and memory don't depend on the rest of the hierarchy.

import ./kinds { Hierarchy, Kind }

// A kind's place is its position in `kinds`.
pub type Ancestry { pub readonly kinds: Set<Kind>, links: List<Link> }

// The places of a kind and of one of its parents.
type Link { child: Size, parent: Size }

// Most kinds have no more ancestors than this, and making room for them all at once is quicker.
const usual_size = 8

// Goes up from `starts`, but no further than a kind whose index is below `floor`.
pub fn Ancestry.new(hierarchy: Hierarchy, starts: [Kind], floor: Size) -> Ancestry {
  var ancestry = Ancestry { kinds: Set(), links: [] }, child: Size = 0
  ancestry.kinds.reserve(usual_size)
  ancestry.kinds.extend(starts)
  while child < ancestry.kinds.size {
    kind = ancestry.kinds.key_at(child)
    if kind.index >= floor {
      for parent in hierarchy.parents(kind) {
        place = if ancestry.kinds.add(parent) {
          ancestry.kinds.size - 1
        } else {
          ancestry.place_of(parent)
        }

        ancestry.links.push(Link { child, parent: place })
      }
    }

    child += 1
  }

  // This puts the links to a kind before those from it.
  ancestry.links.sort_by_int(link => -ancestry.kinds.key_at(link.child).index)
  ancestry
}

pub fn Ancestry.place_of(self, kind: Kind) -> Size {
  @kinds.position(kind) else panic("the kind is in the ancestry")
}

// Returns a word for each place, with a bit for each of the `lower` places that's at or below it.
pub fn Ancestry.mark_above(self, lower: [Size]) -> List<u64> {
  var marks = List.filled(@kinds.size, u64(0))
  for bit, place in lower { marks[place] |= u64(1) << bit }
  for link in @links { marks[link.parent] |= marks[link.child] }
  marks
}
