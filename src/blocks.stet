// Turns a frame's calls into the blocks that are drawn, merging those that are too thin.
part proofs/blocks

import ./frame {
  Call, Frame, Micros, covers, innermost_at, own_times_of_run, ticks_between, time_covered,
}

// Stands for the calls at `first..first + count`. That's one wide call, or else a run of thin calls
// that are close together in one caller, with all the calls inside them.
pub data Block {
  first: Size,
  count: Size,
  is_merged: Bool,
  depth: Size,
  start: Micros,
  end: Micros,
  total: Int,  // the time that its calls took, without the gaps between them
}

fn Block.can_absorb(self, call: Call, min_width: Micros) -> Bool {
  is_inside = call.depth > @depth
  is_beside = call.depth == @depth and call.start - @end < min_width
  @is_merged and (is_inside or is_beside)
}

fn Block.absorb(edit self, call: Call) {
  @count += 1
  @total += call.own
  @end = max(@end, call.end)
}

// The blocks stand for the first `call_count` calls, in order, and for each just once.
spec fn is_tiling(blocks: [Block], call_count: Int) -> Bool {
  (if blocks.is_empty() { call_count == 0 } else { blocks[0].first == 0 })
    and every at, block in blocks {
      block.count >= 1
        and block.first + block.count <= call_count
        and block.first + block.count
          == if at + 1 < blocks.size { Int(blocks[at + 1].first) } else { call_count }
    }
}

spec fn Block.members(self, calls: [Call]) -> [Call] {
  if @first + @count <= calls.size { calls[@first..@first + @count] } else { [] }
}

// The block is where its first call is, and spans the rest. It's marked just if they're thin.
spec fn Block.stands_for(self, members: [Call], min_width: Int) -> Bool {
  members.size >= 1
    and @start == members[0].start
    and @depth == members[0].depth
    and (@is_merged or (members.size == 1 and @end == members[0].end))
    and every call in members {
      (call.end - call.start < min_width) == @is_merged
        and call.depth >= @depth
        and call.end <= @end
    }
}

// A call is thin if it's under `min_width`.
pub fn lay_out(frame: Frame, min_width: Micros) -> List<Block> {
  // Each call is in one block, whose total is the time for which its own calls were running.
  claim is_tiling(result, frame.calls.size)
  claim every block in result { block.stands_for(block.members(frame.calls), min_width) }
  claim every block in result {
    block.total == time_covered(block.members(frame.calls), frame.duration)
  }

  // No call is lost, and the merged blocks keep the time of the thin calls.
  claim result.sum(block => block.count) == frame.calls.size
  claim result.sum(block => if block.is_merged { block.total } else { 0 })
    == frame.calls.sum(call => if call.end - call.start < min_width { Int(call.own) } else { 0 })

  // A block that isn't marked as merged is one call, at its true length.
  claim every block in result {
    block.is_merged
      or (block.count == 1
        and block.first < frame.calls.size
        and block.total == frame.calls[block.first].end - frame.calls[block.first].start)
  }

  var blocks = List<Block>()
  for at, call in frame.calls {
    invariant is_tiling(blocks, at)
    invariant every block in blocks { is_summed(block, frame.calls, min_width) }
    invariant every block in blocks {
      block.first + block.count == at or is_whole(block, frame.calls)
    }

    is_thin = call.duration() < min_width
    if is_thin and blocks.last() is some(last) and last.can_absorb(call, min_width) {
      blocks[blocks.size - 1].absorb(call)
    } else {
      prove if blocks.last() is some(last) { is_whole(last, frame.calls) } by {
        nothing_is_left_inside(blocks[blocks.size - 1], frame, min_width)
      }

      blocks.push(Block {
        first: at,
        count: 1,
        is_merged: is_thin,
        depth: call.depth,
        start: call.start,
        end: call.end,
        total: if is_thin { call.own } else { call.duration() },
      })
    }
  }

  prove every block in blocks {
    block.total == time_covered(block.members(frame.calls), frame.duration)
  } by {
    total_is_time_covered(block, frame, min_width)
  }

  blocks
}
