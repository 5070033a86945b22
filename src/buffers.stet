// Each worker's buffers are allocated once, and lent to whichever step needs them. If each step
// allocated its own, the threads' heaps would hold on to several times as much.
//
// A buffer keeps its contents, so a worker can leave its results there.

import ./reader { Reader }

// The side buffer is about half the size of the main one.
pub type Slot = main | side

pub type Pool { buffers: List<[List<u8>; 2]> }

pub spec fn Pool.bytes(self) -> Int { @buffers.sum(pair => pair[0].size + pair[1].size) }

pub fn Pool.new(workers: Size, main_bytes: Size, side_bytes: Size) -> Pool {
  claim result.bytes() == workers * (main_bytes + side_bytes)

  Pool {
    buffers: List.filled_by(workers, _ => [
      List.filled(main_bytes, u8(0)),
      List.filled(side_bytes, u8(0)),
    ]),
  }
}

pub fn Pool.lend(edit self, worker: Int, slot: Slot) -> List<u8> {
  @buffers[worker][Int(slot)].take()
}

pub fn Pool.restore(edit self, worker: Int, slot: Slot, take buffer: List<u8>) {
  @buffers[worker][Int(slot)] = buffer
}

pub locked port Buffers = Pool { lend, restore }

// A failure in this or the next loses the buffer, but it also ends the check.
pub inline fn with_buffer<R: Owned, E>(
  worker: Int,
  slot: Slot,
  use: fn(edit [u8]) -> R fails E,
) -> R {
  var buffer = Buffers.lend(worker, slot)
  if buffer.is_empty() { panic("a buffer is only lent to one step at a time") }
  answer = use(edit buffer)
  Buffers.restore(worker, slot, buffer)
  answer
}

pub inline fn with_reader<R: Owned, E>(
  worker: Int,
  slot: Slot,
  use: fn(edit Reader) -> R fails E,
) -> R {
  var reader = Reader.over(Buffers.lend(worker, slot))
  answer = use(edit reader)
  Buffers.restore(worker, slot, reader.into_buffer())
  answer
}
