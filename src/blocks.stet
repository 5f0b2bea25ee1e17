// Turns a frame's calls into the blocks that are drawn, merging those that are too thin.
import ./frame { Call, Micros }

// Stands for the calls at `first..first + count`. That's one wide call, or else a run of thin calls
// that are close together in one caller, with all the calls inside them.
pub data Block {
  first: Size,
  count: Size,
  is_merged: Bool,
  depth: Size,
  start: Micros,
  end: Micros,
  total: Int,  // the time that its calls took, without the gaps between them
}

fn Block.can_absorb(self, call: Call, min_width: Micros) -> Bool {
  is_inside = call.depth > @depth
  is_beside = call.depth == @depth and call.start - @end < min_width
  @is_merged and (is_inside or is_beside)
}

fn Block.absorb(edit self, call: Call) {
  @count += 1
  @total += call.own
  @end = max(@end, call.end)
}

// The calls have to be in the order that they started. A call is thin if it's under `min_width`.
pub fn lay_out(calls: [Call], min_width: Micros) -> List<Block> {
  // No call is lost, and the merged blocks keep the time of the thin calls.
  claim result.sum(block => block.count) == calls.size
  claim result.sum(block => if block.is_merged { block.total } else { 0 })
    == calls.sum(call => if call.end - call.start < min_width { Int(call.own) } else { 0 })

  // A block that isn't marked as merged is one call, at its true length.
  claim every block in result {
    block.is_merged
      or (block.count == 1
        and block.first < calls.size
        and block.total == calls[block.first].end - calls[block.first].start)
  }

  var blocks = List<Block>()
  for at, call in calls {
    is_thin = call.duration() < min_width
    if is_thin and blocks.last() is some(last) and last.can_absorb(call, min_width) {
      blocks[blocks.size - 1].absorb(call)
    } else {
      blocks.push(Block {
        first: at,
        count: 1,
        is_merged: is_thin,
        depth: call.depth,
        start: call.start,
        end: call.end,
        total: if is_thin { call.own } else { call.duration() },
      })
    }
  }

  blocks
}
