// The room for `wait`s. Each holds a connection for as long as its job takes, so without a limit
// they could leave none for a withdrawal.
import error

pub shared port Waiting = Room { enter, leave }

pub type Room { capacity: Size, occupied: Size = 0 }
  claim @occupied <= @capacity

pub fn Room.new(capacity: Size) -> Room {
  claim result.occupied == 0 and result.capacity == capacity

  Room { capacity }
}

pub fn Room.enter(edit self) -> Bool {
  claim result == (old @occupied < @capacity)
  claim @occupied == old @occupied + if result { 1 } else { 0 }

  if @occupied == @capacity { return false }
  @occupied += 1
  true
}

pub fn Room.leave(edit self) {
  claim @occupied == old @occupied - 1

  @occupied -= 1
}

pub unique type Place {} cleanup Waiting.leave()

pub fn take_place() -> Place {
  claim if succeeds { Waiting.enter returned true }

  if not Waiting.enter() { fail error.other("too many are waiting, so try again later") }
  Place {}
}
