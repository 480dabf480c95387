// The work that a trial gives to a worker. The exports run as Wasm, which is six times as fast.
import ../lab/census { Census }
import ../lab/culture { Culture }
import ../lab/protocol { Protocol }
import ../lab/trial { Outcome }
import ../picture/miniature

export fn count(planned: Protocol, seed: Int) -> Outcome {
  grown = planned.grow(seed)
  Outcome { counted: Census.of(grown.dish), picture: miniature.of(grown.dish) }
}

export fn chart(planned: Protocol, seed: Int) -> List<Census> { planned.chart(seed) }

// A finished dish, with all that the page shows of one.
pub data Specimen { grown: Culture, counted: Census, history: List<Census> }

// This grows it in JavaScript, since a Culture can't be copied out of Wasm.
pub fn regrow(planned: Protocol, seed: Int) -> Specimen {
  claim if planned.grow(seed) returns same { identical(result.grown, same) }
  claim if count(planned, seed) returns outcome { identical(result.counted, outcome.counted) }

  grown = planned.grow(seed)
  Specimen { counted: Census.of(grown.dish), history: chart(planned, seed), grown }
}
