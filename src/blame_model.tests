// A slow, plain version of the rules of blame in README.md and NOTES.md. It reads sketches of
// frames by itself, and shares no code with the program.

// A frame as the call stack in each of its microseconds, with the innermost call last.
type Timeline {
  stacks: List<List<Text>>,
  names: List<Text>,  // in the order that they're first called, and then idle time
}

fn Timeline.new(outline: Str) -> Timeline {
  var stacks = List<List<Text>>(), names = List<Text>(), stack = List<Text>()
  for word in outline.words() {
    if word.strip_suffix("(") is some(name) {
      stack.push(name)
      names.push_unique(name)
    } else if word.to_int() is some(micros) {
      stacks.grow_by(micros, if stack.is_empty() { ["(idle)"] } else { stack })
    } else {
      _ = stack.pop()
    }
  }

  Timeline { stacks, names: names + ["(idle)"] }
}

fn Timeline.total(self, name: Text) -> Int { @stacks.count(stack => stack.has(name)) }
fn Timeline.own(self, name: Text) -> Int { @stacks.count(stack => stack.last() == name) }

fn Timeline.time_inside(self, inner: Text, outer: Text) -> Int {
  @stacks.count(stack => stack.find(outer) is some(at) and stack[at..].has(inner))
}

type Model { usual: Timeline, slow: Timeline }

fn Model.total_growth(self, name: Text) -> Int { @slow.total(name) - @usual.total(name) }
fn Model.own_growth(self, name: Text) -> Int { @slow.own(name) - @usual.own(name) }

// Counts just the growth that's matched by extra own time inside the function.
fn Model.growth(self, name: Text) -> Int {
  extra = @slow.names.sum(inner => {
    own_inside = @slow.stacks.count(stack => stack.has(name) and stack.last() == inner)
    @own_growth(inner).clamp(0, own_inside)
  })

  min(@total_growth(name), extra)
}

fn Model.is_passed_over(self, name: Text, other: Text, growth: Int) -> Bool {
  if other == name or @slow.time_inside(other, name) * 2 <= growth { return false }

  is_mutual = @slow.time_inside(name, other) * 2 > growth
  if is_mutual { @own_growth(name) < @own_growth(other) } else { true }
}

// Returns the culprit's name and how much its total grew.
pub fn verdict(slow: Str, ordinary: Str, budget: Int) -> Text {
  model = Model { usual: Timeline(ordinary), slow: Timeline(slow) }
  overrun = model.slow.stacks.size - budget
  grown = model.slow.names.filter(name => model.growth(name) * 4 >= overrun)
  leader = grown.max_by(name => (model.growth(name), model.total_growth(name))) else return "nobody"
  growth = model.growth(leader)
  candidates = grown.filter(name => {
    model.growth(name) * 2 > growth and model.slow.time_inside(name, leader) * 2 > growth
  })

  var left = candidates.filter(
    name => not candidates.any(other => model.is_passed_over(name, other, growth))
  )
  if left.is_empty() { left = candidates }

  for name in model.usual.names + model.slow.names {
    if left.has(name) and left.all(other => model.growth(other) <= model.growth(name)) {
      return "{name} +{model.total_growth(name)}"
    }
  }

  panic("one of those that are left grew most")
}
