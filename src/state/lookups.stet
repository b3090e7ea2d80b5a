// Reads uploads, sets and paper from the tables.
part of state

fn State.is_counted(self, id: Text, upload: Upload) -> Bool {
  claim result == (not upload.is_void and not @waits(id))

  not upload.is_void and not @waiting.has(id)
}

// The set is worked out from the uploads each time that it's wanted, so it can't be stale.
pub fn State.register(self) -> Register {
  claim meaning.same_approved(result.approved, @issues())

  var issues = List<Issue>()
  for row in @uploads.all() {
    invariant every issue in issues { @issues().has(issue) }
    invariant every id: Text {
      if @uploads.row(id) is some(upload) and not upload.is_void and not @waits(id) {
        _rest.rows_left().has(id) or issues.has(upload.issue)
      }
    }

    upload = row.value()
    if @is_counted(row.key(), upload) { issues.push(upload.issue) }
  }

  Register.new(issues)
}

pub fn State.status(self, register: Register, upload: Upload) -> Status {
  if upload.is_void { return :void }
  if @waiting.has(upload.issue.id) { :waiting } else { register.status(upload.issue) }
}

// The whole building's set. It takes this State's register, which most callers need for other
// things too, and which takes a pass over every upload to make.
pub fn State.current_set(self, register: Register) -> List<CurrentSheet> {
  proved require meaning.same_approved(register.approved, @issues())
  claim is_set_of(@issues(), result)

  set = register.current_set()
  proof same_set(register.approved, @issues(), set)
  set
}

pub fn State.set_of(self, area: Code) -> List<CurrentSheet> {
  claim every sheet: Issue {
    (any current in result { current.sheet == sheet })
      == (meaning.stands(@issues(), :sheet, sheet) and meaning.is_in(sheet, area))
  }

  claim every current in result {
    every sketch: Issue {
      current.sketches.has(sketch) == meaning.still_amends(@issues(), sketch, current.sheet.number)
    }
  }

  @current_set(@register()).filter(current => current.sheet.is_in(area))
}

// For an id that came from this State. Uploads are never removed.
pub fn State.upload(self, id: Str) -> Upload {
  @uploads.get(id) else panic("an upload is never removed")
}

// In upload order.
pub fn State.uploads_in(self, delivery: Code) -> List<Upload> {
  @enclosures.all().under(delivery).keys().map(((_, id)) => @upload(id))
}

// The same, leaving void ones aside.
pub fn State.issues_in(self, delivery: Code) -> List<Issue> {
  @uploads_in(delivery).filter(upload => not upload.is_void).map(upload => upload.issue)
}

pub fn State.held_by(self, crew: Code) -> Set<Issue> {
  claim every drawing: Issue { result.has(drawing) == @holds(crew, drawing) }

  var held = Set<Issue>()
  keys = @downloads.all().under(crew).keys()
  prove every (name, id) in keys { name == crew and @downloads.row((crew, id)) is not none }

  for at, (_, id) in keys {
    invariant every key in keys[..at] {
      @uploads.row(key.1) is some(upload) and held.has(upload.issue)
    }

    held.add(@upload(id).issue)
  }

  held
}
