// Chooses the layer that needs the closest control.
import ./assessment { Assessment }
import ./brief { Brief }
import ./goals

// Returns the layer whose error alone does the most harm. A tie goes to the outer one.
pub fn critical_layer(tested: Assessment, brief: Brief) -> Size? {
  spec layer_count = tested.stack.layers.size

  claim (result is none) == (layer_count == 0)
  claim if result is some(critical) {
    critical < layer_count and every layer in 0..layer_count {
      harm_alone(tested, layer, brief) <= harm_alone(tested, critical, brief)
    }
  }

  claim if result is some(critical) {
    every layer in 0..critical {
      harm_alone(tested, layer, brief) < harm_alone(tested, critical, brief)
    }
  }

  if tested.stack.layers.is_empty() { return none }

  var critical: Size = 0
  for layer in 1..tested.stack.layers.size {
    if harm_alone(tested, layer, brief) > harm_alone(tested, critical, brief) { critical = layer }
  }

  critical
}

// Measures what an error in this layer alone does to the goal that matters. More is worse.
fn harm_alone(tested: Assessment, layer: Int, brief: Brief) -> F64 {
  require 0 <= layer < tested.stack.layers.size

  claim not result.is_nan()
  claim if tested.is_only_too_dark(brief) {
    identical(result, -((tested.off_alone(layer).transmitted * 1e11).round() / 1e9))
  } else {
    identical(result, tested.off_alone(layer).reflected)
  }

  worst = tested.off_alone(layer)
  if tested.is_only_too_dark(brief) {
    -goals.rounded_percent(worst.transmitted)
  } else {
    worst.reflected
  }
}
