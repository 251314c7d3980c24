// The layers that are over one sample, as its history is played.
import ./sweep { History, Layer, Toggle, layer_of }

pub type Stack { layers: List<Layer> = [] }
  claim every later in 0..@layers.size {
    every earlier in 0..later { @layers[earlier] < @layers[later] }
  }

pub fn Stack.new() -> Stack { Stack {} }

pub spec fn Stack.has(self, layer: Int) -> Bool {
  any other in @layers { other == layer }
}

pub fn Stack.clear(edit self) {
  claim every layer: Layer { not @has(layer) }

  @layers.clear()
}

pub fn Stack.toggle(edit self, layer: Layer) {
  claim every other: Layer { @has(other) == ((old self).has(other) != (other == layer)) }

  place = @layers.partition_point(other => other < layer)
  if @layers.get(place) == layer { _ = @layers.remove(place) } else { @layers.insert(place, layer) }
}

pub fn Stack.top(self) -> Layer? {
  claim if result is some(top) { @has(top) }
  claim every layer: Layer {
    if @has(layer) { layer <= (result else -1) }
  }

  @layers.last()
}

pub spec fn Stack.is_covered(self, layer: Int) -> Bool { @has(layer) and layer < (@top() else -1) }

// Adds a number of pixels to the count of each layer that has another above it.
pub fn Stack.count_covered(self, pixels: Int, edit counts: Map<Layer, Int>) {
  claim every layer: Layer {
    (counts.get(layer) else 0)
      == ((old counts).get(layer) else 0) + if @is_covered(layer) { pixels } else { 0 }
  }

  for index in 0..@layers.size - 1 {
    invariant every layer: Layer {
      (counts.get(layer) else 0)
        == ((old counts).get(layer) else 0) + if @layers[..index].has(layer) { pixels } else { 0 }
    }

    counts.get_or_insert(@layers[index], 0) += pixels
  }
}

// Whether it has the layers that these toggles leave present.
pub spec fn Stack.has_played(self, toggles: [Toggle]) -> Bool {
  every layer: Layer {
    @has(layer) == (toggles.count(toggle => layer_of(toggle) == layer) % 2 == 1)
  }
}

// Between one toggle and the next, the stack is what the history says.
pub proof fn a_stack_holds_between_toggles(stack: Stack, history: History, count: Int, tick: Int) {
  require 0 <= count <= history.toggles.size, stack.has_played(history.toggles[..count])
  require count == 0 or history.tick_of(history.toggles[count - 1]) <= tick
  require count == history.toggles.size or tick < history.tick_of(history.toggles[count])

  claim every layer: Layer { stack.has(layer) == history.has(layer, tick) } by {
    (done, rest) = (history.toggles[..count], history.toggles[count..])
    prove history.toggles == done + rest
  }
}

// Plays the first tick of a history.
pub fn Stack.start(edit self, history: History) {
  claim every layer: Layer { @has(layer) == history.has(layer, history.start) }

  @clear()
  var count: Size = 0
  while history.toggles.get(count) is some(toggle) and history.tick_of(toggle) == history.start {
    @toggle(layer_of(toggle))
    count += 1
  }

  proof a_stack_holds_between_toggles(self, history, count, history.start)
}
