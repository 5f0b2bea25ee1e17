// A slow, plain version of the rules of blame in README.md and NOTES.md. It reads sketches of
// frames by itself, and shares no code with the program.

// A frame as the call stack in each of its microseconds, with the innermost call last.
type Timeline {
  scene: Text,
  stacks: List<List<Text>>,
  names: List<Text>,  // in the order that they're first called, and then idle time
}

fn Timeline.new(scene: Str, outline: Str) -> Timeline {
  var stacks = List<List<Text>>(), names = List<Text>(), stack = List<Text>()
  for word in outline.words() {
    if word.strip_suffix("(") is some(name) {
      stack.push(name)
      names.push_unique(name)
    } else if word.to_int() is some(micros) {
      stacks.grow_by(micros, if stack.is_empty() { ["(idle)"] } else { stack })
    } else {
      _ = stack.pop()
    }
  }

  Timeline { scene, stacks, names: names + ["(idle)"] }
}

fn Timeline.total(self, name: Text) -> Int { @stacks.count(stack => stack.has(name)) }
fn Timeline.own(self, name: Text) -> Int { @stacks.count(stack => stack.last() == name) }

fn Timeline.time_inside(self, inner: Text, outer: Text) -> Int {
  @stacks.count(stack => stack.find(outer) is some(at) and stack[at..].has(inner))
}

// Whether the stack's innermost call of `name` has `caller` above it, and only library calls
// between.
fn runs_for(stack: [Text], name: Text, caller: Text, library: [Str]) -> Bool {
  at = stack.find_last_where(each => each == name) else return false
  stack[..at].filter(above => not library.has(above)).last() == caller
}

fn Timeline.time_for(self, name: Text, caller: Text, library: [Str]) -> Int {
  @stacks.count(stack => runs_for(stack, name, caller, library))
}

// What one scene says of each name, in the order that the whole recording first names them.
type Usual { totals: Map<Text, Int>, owns: Map<Text, Int>, ordinary: List<Timeline> }

fn median(times: [Int]) -> Int { times.sorted()[times.size / 2] }

fn Usual.new(recorded: [Timeline], scene: Str, budget: Int) -> Usual {
  frames = recorded.filter(frame => frame.scene == scene)
  var ordinary = frames.filter(frame => frame.stacks.size <= budget)
  if ordinary.size * 10 < frames.size {
    ordinary = []
    for frame in frames.sorted_by(each => each.stacks.size) {
      if ordinary.size * 10 < frames.size { ordinary.push(frame) }
    }
  }

  names = recorded.flat_map(frame => frame.names.filter(name => name != "(idle)")) + ["(idle)"]
  var usual = Usual { totals: Map(), owns: Map(), ordinary }
  for name in Set.of(names) {
    usual.totals[name] = median(ordinary.map(frame => frame.total(name)))
    usual.owns[name] = median(ordinary.map(frame => frame.own(name)))
  }

  usual
}

type Model { usual: read Usual, slow: read Timeline, library: [Str] }

fn Model.total_growth(self, name: Text) -> Int { @slow.total(name) - @usual.totals[name] }
fn Model.own_growth(self, name: Text) -> Int { @slow.own(name) - @usual.owns[name] }

// Counts just the growth that's matched by extra own time inside the function.
fn Model.growth(self, name: Text) -> Int {
  extra = @slow.names.sum(inner => {
    own_inside = @slow.stacks.count(stack => stack.has(name) and stack.last() == inner)
    @own_growth(inner).clamp(0, own_inside)
  })

  min(@total_growth(name), extra)
}

fn Model.growth_inside(self, inner: Text, outer: Text) -> Int {
  @slow.time_inside(inner, outer)
    - median(@usual.ordinary.map(frame => frame.time_inside(inner, outer)))
}

fn Model.is_passed_over(self, name: Text, other: Text, growth: Int) -> Bool {
  if other == name or @slow.time_inside(other, name) * 2 <= growth { return false }

  is_mutual = @slow.time_inside(name, other) * 2 > growth
  if is_mutual { @own_growth(name) < @own_growth(other) } else { true }
}

fn Model.growth_for(self, name: Text, caller: Text) -> Int {
  @slow.time_for(name, caller, @library)
    - median(@usual.ordinary.map(frame => frame.time_for(name, caller, @library)))
}

// Returns who answers for a culprit, which may be a library function.
fn Model.answerable(self, name: Text, overrun: Int) -> Text {
  if not @library.has(name) { return name }

  callers = @usual.totals.keys().filter(caller => {
    @total_growth(caller) * 4 >= overrun and @growth_for(name, caller) * 4 >= overrun
  })

  for caller in callers {
    if callers.all(other => @growth_for(name, other) <= @growth_for(name, caller)) { return caller }
  }

  name
}

// Returns the culprit's name and how much its total grew.
fn Model.verdict(self, overrun: Int) -> Text {
  growths = Map.of(@slow.names, name => (name, @growth(name)))
  grown = @slow.names.filter(name => growths[name] * 4 >= overrun)
  leader = grown.max_by(name => (growths[name], @total_growth(name))) else return "nobody"
  growth = growths[leader]
  candidates = grown.filter(name => {
    name == leader or (growths[name] * 2 > growth and @growth_inside(name, leader) * 2 > growth)
  })

  var left =
    candidates.filter(name => not candidates.any(other => @is_passed_over(name, other, growth)))
  if left.is_empty() { left = candidates }

  for name in @usual.totals.keys() {
    if left.has(name) and left.all(other => growths[other] <= growths[name]) {
      blamed = @answerable(name, overrun)
      return "{blamed} +{@total_growth(blamed)}"
    }
  }

  panic("one of those that are left grew most")
}

// Returns the own times that grew, most first, until they cover the overrun.
fn Model.account(self, overrun: Int) -> List<Text> {
  grown = @slow.names.filter(name => @own_growth(name) > 0).sorted_by(name => -@own_growth(name))
  var account = List<Text>()
  for at, name in grown {
    if grown[..at].sum(earlier => @own_growth(earlier)) < overrun {
      account.push("{name} +{@own_growth(name)}")
    }
  }

  account
}

pub data Finding { at: Int, verdict: Text, account: List<Text> }

// Returns what the rules say of each slow frame, in time order.
pub fn findings(outlines: [Str], budget: Int, library: [Str] = []) -> List<Finding> {
  var frames = List<Timeline>(), scene = "(no scene)"
  for outline in outlines {
    if outline.cut(':') is (name, some(_)) { scene = name }
    frames.push(Timeline(scene, outline.cut(':').1 else outline))
  }

  var found = List<Finding>()
  for at, slow in frames {
    usual = Usual(frames, slow.scene, budget)
    (model, overrun) = (Model { usual, slow, library }, slow.stacks.size - budget)
    if overrun > 0 {
      found.push(Finding { at, verdict: model.verdict(overrun), account: model.account(overrun) })
    }
  }

  found
}
