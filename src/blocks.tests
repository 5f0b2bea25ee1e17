import ./helpers { Step, play, sketch }

// Shows each block as DEPTH:START+TOTAL, and then a merged block's number of calls.
fn outline(frame: Str) -> Text {
  blocks = lay_out(sketch([frame]).frames[0], 10)
  blocks
    .map(block => {
      "{block.depth}:{block.start}+{block.total}{if block.is_merged { "x{block.count}" } else { "" }}"
    })
    .join(" ")
}

test "thin neighbors merge with the calls inside them, and their gaps aren't counted" {
  expect outline("a( b( 3 ) 2 c( 1 d( 4 ) ) 1 b( 9 ) )") == "0:0+20 1:0+17x4"
}

test "a call of just the least width is drawn, and a lone thinner one is marked" {
  expect outline("a( 10 ) b( 9 ) c( 10 ) d( )") == "0:0+10 0:10+9x1 0:19+10 0:29+0x1"
}

test "thin calls don't merge across a wide gap, or across callers" {
  expect outline("a( 1 ) 10 a( 1 )") == "0:0+1x1 0:11+1x1"
  expect outline("a( 10 t( 1 ) ) b( t( 1 ) 10 ) t( 1 )")
    == "0:0+11 1:10+1x1 0:11+11 1:11+1x1 0:22+1x1"
}

test "each block lasts as long as its outermost calls, and no two in a row overlap" (
  steps: List<Step>,
  min_width: u8,
) {
  played = play(steps)
  calls = played.calls
  blocks = lay_out(played, Int(min_width))
  var next = 0
  for at, block in blocks {
    expect block.first == next
    next += block.count

    members = calls[block.first..next]
    outermost = members.filter(call => call.depth == block.depth)
    expect block.total == outermost.sum(call => call.end - call.start)
    expect members.all(call => (call.end - call.start < min_width) == block.is_merged)
    expect members.all(call => block.start <= call.start and call.end <= block.end)
    expect blocks[..at].all(earlier => earlier.depth != block.depth or earlier.end <= block.start)
  }

  expect next == calls.size
}
