// Compares the paper that a crew holds with the current set.
import ./code { Code }
import ./issue { Issue }
import ./register { CurrentSheet }

// A sheet that a crew holds, and those of its sketches that the crew doesn't.
pub data Gap { sheet: Issue, sketches: List<Issue> }

pub data Review { obsolete: List<Issue>, missing_sketches: List<Gap>, to_download: List<Issue> }

// A sheet that was never downloaded isn't outdated paper, so `to_download` doesn't count.
pub fn Review.is_outdated(self) -> Bool {
  not @obsolete.is_empty() or not @missing_sketches.is_empty()
}

// The drawings that a crew may have: its area's set, and any current sheet that it has kept from
// another area, each with its sketches.
pub fn usable(set: [CurrentSheet], area: Code, held: Set<Issue>) -> Set<Issue> {
  var drawings = Set<Issue>()
  for current in set {
    if not current.sheet.is_in(area) and not held.has(current.sheet) { continue }
    drawings.add(current.sheet)
    drawings.extend(current.sketches)
  }

  drawings
}

pub fn review(set: [CurrentSheet], area: Code, held: Set<Issue>) -> Review {
  drawings = usable(set, area, held)
  var missing_sketches = List<Gap>()
  for current in set {
    if not held.has(current.sheet) { continue }
    sketches = current.sketches.filter(sketch => not held.has(sketch))
    if not sketches.is_empty() {
      missing_sketches.push(Gap { sheet: current.sheet, sketches })
    }
  }

  Review {
    obsolete: held.keys().filter(drawing => not drawings.has(drawing)),
    missing_sketches,
    to_download: drawings.keys().filter(drawing => not held.has(drawing)),
  }
}
