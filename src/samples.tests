// Short ways to write issues in tests. Each is dated by its day in January 2027.
import time { Date }
import ./code { Code }
import ./issue { Content, Issue, Sheet }

pub fn code(text: Str) -> Code { Code.read(text) else panic("that isn't a code") }

// `name` is a number, or a number and a revision, as in "E-1/B". It's the issue's id too.
fn approved(name: Str, day: Int, take content: Content) -> Issue {
  (number, revision) = name.cut('/')
  Issue {
    id: name,
    number: code(number),
    revision: revision.map(label => code(label)),
    issued: Date.of(2027, 1, day) else panic("that isn't a day in January"),
    is_approved: true,
    content,
  }
}

pub fn sheet(name: Str, day: Int, area: Str = "L1", replaces: [Str] = []) -> Issue {
  approved(name, day, :sheet(Sheet {
    area: code(area),
    replaces: replaces.map(number => code(number)),
  }))
}

pub fn withdrawal(number: Str, day: Int) -> Issue { approved(number, day, :withdrawal) }

pub fn for_pricing(issue: Issue) -> Issue { Issue { ..issue, is_approved: false } }
