// Compares the paper that a crew holds with the current set. It reads no tables.
import ./code { Code }
import ./issue { Issue }
import ./register { CurrentSheet }

// A sheet that a crew holds, and those of its sketches that the crew doesn't.
pub data Gap { sheet: Issue, sketches: List<Issue> }

pub data Review { obsolete: List<Issue>, missing_sketches: List<Gap>, to_download: List<Issue> }

// A sheet that was never downloaded isn't outdated paper, so `to_download` doesn't count.
pub fn Review.is_outdated(self) -> Bool {
  not @obsolete.is_empty() or not @missing_sketches.is_empty()
}

// The drawings that a crew may have: its area's set, and any current sheet that it has kept from
// another area, each with its sketches.
pub fn usable(set: [CurrentSheet], area: Code, held: Set<Issue>) -> Set<Issue> {
  claim every drawing: Issue { result.has(drawing) == is_usable(set, area, held, drawing) }

  var drawings = Set<Issue>()
  for at, current in set {
    invariant every drawing: Issue {
      drawings.has(drawing) == is_usable(set[..at], area, held, drawing)
    }

    if not current.sheet.is_in(area) and not held.has(current.sheet) { continue }
    drawings.add(current.sheet)
    drawings.extend(current.sketches)
  }

  drawings
}

pub spec fn is_usable(set: [CurrentSheet], area: Code, held: Set<Issue>, drawing: Issue) -> Bool {
  any current in set {
    (held.has(current.sheet) or (current.sheet.content is :sheet(sheet) and sheet.area == area))
      and (current.sheet == drawing or current.sketches.has(drawing))
  }
}

spec fn lacks_a_sketch(set: [CurrentSheet], held: Set<Issue>) -> Bool {
  any current in set {
    held.has(current.sheet) and any sketch in current.sketches { not held.has(sketch) }
  }
}

// The crew holds this current sheet, but not this one of its sketches.
pub spec fn lacks(set: [CurrentSheet], held: Set<Issue>, sheet: Issue, sketch: Issue) -> Bool {
  held.has(sheet)
    and not held.has(sketch)
    and any current in set { current.sheet == sheet and current.sketches.has(sketch) }
}

pub spec fn names(found: [Gap], sheet: Issue, sketch: Issue) -> Bool {
  any gap in found { gap.sheet == sheet and gap.sketches.has(sketch) }
}

fn gaps(set: [CurrentSheet], held: Set<Issue>) -> List<Gap> {
  claim result.is_empty() == not lacks_a_sketch(set, held)
  claim every gap in result { not gap.sketches.is_empty() }
  claim every sheet: Issue, sketch: Issue {
    names(result, sheet, sketch) == lacks(set, held, sheet, sketch)
  }

  var found = List<Gap>()
  for current in set {
    if not held.has(current.sheet) { continue }
    sketches = current.sketches.filter(sketch => not held.has(sketch))
    if not sketches.is_empty() { found.push(Gap { sheet: current.sheet, sketches }) }
  }

  found
}

pub fn review(set: [CurrentSheet], area: Code, held: Set<Issue>) -> Review {
  claim every drawing: Issue {
    result.obsolete.has(drawing) == (held.has(drawing) and not is_usable(set, area, held, drawing))
  }

  claim every drawing: Issue {
    result.to_download.has(drawing)
      == (is_usable(set, area, held, drawing) and not held.has(drawing))
  }

  claim every sheet: Issue, sketch: Issue {
    names(result.missing_sketches, sheet, sketch) == lacks(set, held, sheet, sketch)
  }

  claim every gap in result.missing_sketches { not gap.sketches.is_empty() }
  claim result.is_outdated()
    == (lacks_a_sketch(set, held)
      or any drawing in held { not is_usable(set, area, held, drawing) })

  // Nobody is told to throw away a current sheet.
  claim every current in set { not result.obsolete.has(current.sheet) }

  drawings = usable(set, area, held)
  Review {
    obsolete: held.keys().filter(drawing => not drawings.has(drawing)),
    missing_sketches: gaps(set, held),
    to_download: drawings.keys().filter(drawing => not held.has(drawing)),
  }
}
