// Short ways to write issues in tests. Each is dated by its day in January 2027.
import time { Date }
import ./clerk { Slip }
import ./code { Code }
import ./issue { Content, Issue, Kind, Sheet, Sketch }

pub fn code(text: Str) -> Code { Code.read(text) else panic("that isn't a code") }

// `name` is a number, or a number and a revision, as in "E-1/B". It's the issue's id too.
fn approved(name: Str, day: Int, take content: Content) -> Issue {
  (number, revision) = name.cut('/')
  Issue {
    id: name,
    number: code(number),
    revision: revision.map(label => code(label)),
    issued: Date.of(2027, 1, day) else panic("that isn't a day in January"),
    is_approved: true,
    content,
  }
}

fn codes(texts: [Str]) -> List<Code> { texts.map(text => code(text)) }

pub fn sheet(
  name: Str,
  day: Int,
  area: Str = "L1",
  replaces: [Str] = [],
  absorbs: [Str] = [],
) -> Issue {
  details = Sheet { area: code(area), replaces: codes(replaces), absorbs: codes(absorbs) }
  approved(name, day, :sheet(Frozen.of(details)))
}

pub fn sketch(name: Str, day: Int, amends: [Str]) -> Issue {
  approved(name, day, :sketch(Frozen.of(Sketch { amends: codes(amends) })))
}

pub fn withdrawal(number: Str, day: Int, kind: Kind = :sheet) -> Issue {
  approved(number, day, :withdrawal(kind))
}

pub fn for_pricing(issue: Issue) -> Issue { Issue { ..issue, is_approved: false } }

pub fn issue_of(slip: Slip) -> Issue {
  issue = match slip.act {
    :draw_sheet(_, replaces, absorbs) => {
      (old_sheets, sketches) = (replaces.map(n => "{n}"), absorbs.map(n => "{n}"))
      sheet(
        slip.name(),
        slip.day,
        replaces: old_sheets.map(n => n[..]),
        absorbs: sketches.map(n => n[..]),
      )
    }
    :draw_sketch(amends) => {
      sheets = amends.map(n => "{n}")
      sketch(slip.name(), slip.day, sheets.map(n => n[..]))
    }
    :withdraw_sheet => withdrawal("{slip.number}", slip.day)
    :withdraw_sketch => withdrawal("{slip.number}", slip.day, :sketch)
  }

  Issue { ..issue, id: "{slip.name()} of day {slip.day}", is_approved: slip.is_approved() }
}
