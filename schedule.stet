// Keeps a run's faults, so that a call spends no time on those that wait for other calls.
part of faketree

type Schedule {
  // The faults are numbered in the order that they were scripted.
  faults: Map<Int, ScriptedFault> = Map(),
  next_number: Int = 0,
  groups: List<Group> = [],
}
  // No fault is kept unless it's unused or can strike again.
  claim every _, scripted in @faults {
    if scripted.fault.times is some(times) { scripted.struck == 0 or scripted.struck < times }
  }

type ScriptedFault { fault: Fault, struck: Size = 0 }

// The faults that list these operations and can still strike, by their paths.
type Group {
  operations: List<Operation>,
  queues: Map<Text?, Queue> = Map(),
  watchlist: Watchlist = Watchlist.new(),
}

// Faults that match just the same calls, and so share a count of those that have passed. The count
// stands still while a fault is due, so it never goes beyond the first turn's.
type Queue { passed: Int = 0, turns: Heap<Turn> = Heap() }

// A fault's number, and its queue's count when it's due.
data Turn { due_at: Int, number: Int }

fn comes_first(a: Turn, b: Turn) -> Bool { (a.due_at, a.number) < (b.due_at, b.number) }

// Returns the number of the earliest fault that's due.
fn Queue.due(self) -> Int? {
  turn = try @turns.peek()
  if turn.due_at == @passed { turn.number } else { none }
}

fn Schedule.add(edit self, take fault: Fault) {
  number = @next_number
  @next_number += 1
  if fault.times != 0 {
    index = @groups.find_where(group => group.operations == fault.operations) else @groups.size
    if index == @groups.size { @groups.push(Group { operations: fault.operations }) }
    edit group = @groups[index]
    if fault.path is some(path) { group.watchlist.add(path) }
    edit queue = group.queues.get_or_insert(fault.path, Queue {})
    queue.turns.push(Turn { due_at: queue.passed + fault.after, number }, comes_first)
  }

  @faults[number] = ScriptedFault { fault }
}

// A queue's position in the schedule, which holds until a fault is spent.
data Position { group: Int, queue: Int }

fn Schedule.queue(self, at: Position) -> edit Queue { @groups[at.group].queues.value_at(at.queue) }

// Returns the reason of the fault that strikes a call. If none does, it counts the call.
fn Schedule.strike(edit self, current: Store, operation: Operation, landing: Landing) -> Reason? {
  claim if (old @faults).is_empty() { result is none }

  if @faults.is_empty() { return none }
  var matching = List<Position>()
  for index, edit group in @groups {
    if not operations_match(group.operations, operation) { continue }
    if group.queues.position(none) is some(queue) {
      matching.push(Position { group: index, queue })
    }

    for path in take group.watchlist.matches(current, landing) {
      queue = group.queues.position(path) else panic("each watched path has a queue")
      matching.push(Position { group: index, queue })
    }
  }

  due = matching.filter_map(at => (try @queue(at).due(), at))
  if due.min_by(((number, _)) => number) is some((number, at)) { return @spend(number, at) }
  for at in matching { @queue(at).passed += 1 }
  none
}

// Uses up one strike of the fault that's first in a queue, and returns its reason.
fn Schedule.spend(edit self, number: Int, at: Position) -> Reason {
  require @faults[number].fault.times != 0

  edit scripted = @faults[number]
  reason = scripted.fault.reason
  scripted.struck += 1
  if scripted.struck != scripted.fault.times { return reason }

  edit group = @groups[at.group]
  edit queue = group.queues.value_at(at.queue)
  queue.turns.pop(comes_first)
  if queue.turns.is_empty() {
    group.queues.swap_remove(scripted.fault.path)
    if scripted.fault.path is some(path) { group.watchlist.remove(path) }
  }

  // The last group is kept, since faults are often scripted one at a time.
  if group.queues.is_empty() and @groups.size > 1 { _ = @groups.swap_remove(at.group) }
  @faults.swap_remove(number)
  reason
}

// Takes note of an effect that's about to be applied at these real paths.
fn Schedule.observe(edit self, current: Store, effect: Effect, touched: [Text]) {
  for edit group in @groups { group.watchlist.observe(current, effect, touched) }
}

fn Schedule.unused(self) -> List<Fault> {
  numbers = @faults.keys().filter(number => @faults[number].struck == 0)
  numbers.sorted().map(number => @faults[number].fault)
}
