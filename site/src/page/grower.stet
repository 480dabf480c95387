// The work that a trial gives to a worker. It runs as Wasm, which grows a dish six times as fast.
import ../lab/census { Census }
import ../lab/protocol { Protocol }
import ../lab/trial { Outcome }
import ../picture/miniature

export fn count(planned: Protocol, seed: Int) -> Outcome {
  grown = planned.grow(seed)
  Outcome { counted: Census.of(grown.dish), picture: miniature.of(grown.dish) }
}
