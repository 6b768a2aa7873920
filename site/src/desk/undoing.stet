// The steps that Undo and Redo go through. Each is a copy of all the contracts, kept by this tab.
part of desk

pub type Way = undo | redo

var history = undo.History<Agency>.new(max_steps: 100)

pub live can_undo = @history.can_undo()
pub live can_redo = @history.can_redo()

fn remember_step(before: Agency) {
  if @saved.value != before { @history.record(before) }
}

fn forget_steps() { @history.clear() }

fn travel(way: Way, edit state: Agency) -> ignorable Bool {
  if way == :undo { @history.undo(edit state) } else { @history.redo(edit state) }
}

// Returns what Undo or Redo would lead to, and leaves the history as it was.
fn next_step(way: Way) -> Agency? {
  var state = copy @agency
  if not travel(way, edit state) { return none }
  next = copy state
  travel(if way == :undo { :redo } else { :undo }, edit state)
  next
}
