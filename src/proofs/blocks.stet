// Why adding up own times gives a merged block's total.
part of blocks

spec fn is_summed(block: Block, calls: [Call], min_width: Int) -> Bool {
  block.stands_for(block.members(calls), min_width)
    and block.total
      == if block.is_merged {
        block.members(calls).sum(call => call.own)
      } else {
        block.end - block.start
      }
}

// A merged block leaves out no call that ran inside one of its own.
spec fn is_whole(block: Block, calls: [Call]) -> Bool {
  next = block.first + block.count
  not block.is_merged
    or next >= calls.size
    or every at in block.first..next { calls[at].end <= calls[next].start }
}

// A call inside a thin one is thin too, so it would have been absorbed.
proof fn nothing_is_left_inside(block: Block, frame: Frame, min_width: Int) {
  require block.stands_for(block.members(frame.calls), min_width)
  require block.first + block.count < frame.calls.size
  claim is_whole(block, frame.calls)
    or (frame.calls[block.first + block.count].depth > block.depth
      and frame.calls[block.first + block.count].end - frame.calls[block.first + block.count].start
        < min_width)
}

proof fn total_is_time_covered(block: Block, frame: Frame, min_width: Int) {
  require is_summed(block, frame.calls, min_width), is_whole(block, frame.calls)
  claim block.total == time_covered(block.members(frame.calls), frame.duration)

  members = block.members(frame.calls)
  next = block.first + block.count
  if block.is_merged {
    own_times_of_run(frame, block.first, next)
    prove every tick in 0..frame.duration {
      members.any(call => covers(call, tick))
        == (block.first <= innermost_at(frame.calls, tick) < next)
    }
  } else {
    ticks_between(frame.duration, block.start, block.end)
  }
}
