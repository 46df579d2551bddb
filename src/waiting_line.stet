// The order in which shelves are served, by the planner and by the buyer: the first priority, then
// the earliest day of shortage, and then the first row of usage.csv.
import ./county { ShelfId }

// A shelf waits under a day that's no later than the first on which it can be relieved. If that
// turns out to be later, it goes back in line under the later day.
pub data Turn { priority: Int, day: Int, shelf: ShelfId }

Turn is Ordered

pub type WaitingLine { turns: Heap<Turn> }

pub fn WaitingLine.new() -> WaitingLine { WaitingLine { turns: Heap() } }

pub fn WaitingLine.join(edit self, shelf: ShelfId, priority: Int = 1) {
  @turns.push(Turn { priority, day: 0, shelf }, is_sooner)
}

pub fn WaitingLine.next(edit self) -> Turn? { @turns.pop(is_sooner) }

pub fn WaitingLine.put_back(edit self, turn: Turn, day: Int) {
  @turns.push(Turn { ..turn, day }, is_sooner)
}

fn is_sooner(a: Turn, b: Turn) -> Bool { a < b }
