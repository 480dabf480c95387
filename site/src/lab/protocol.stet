// All that decides how a dish grows, but for its luck. One seed always gives the same dish.
import ../rules/strain { Dye, Rate }
import ./census { Census }
import ./culture { Culture, is_level }
import ./marks { Mark }
import ./mutagen { Mutagen }

pub data Protocol { layout: List<Mark>, mutating: Mutagen }

// No yeast in it has an advantage, and no mutation can give one.
pub spec fn Protocol.is_level(self) -> Bool {
  not @mutating.changes_rate and every mark in @layout {
    if mark.yeast() is some(used) { used.is_level() }
  }
}

// The dish at hour 0.
pub fn Protocol.pour(self, seed: Int) -> Culture {
  claim if @is_level() { is_level(result.dish.tree.cells) }

  var fresh = Culture(seed)
  for mark in @layout { mark.apply(edit fresh) }
  fresh
}

// The dish when its run is over.
pub fn Protocol.grow(self, seed: Int) -> Culture {
  claim census.is_over(result.dish)
  claim if @is_level() { is_level(result.dish.tree.cells) }

  var run = @pour(seed)
  while not census.stops_clock(run.dish) { run.tick(@mutating) }
  run
}

// Each count of that run at which it had an edge.
pub fn Protocol.chart(self, seed: Int) -> List<Census> {
  var run = @pour(seed), history = List<Census>()
  loop {
    if census.is_regular_count(run.dish.clock) {
      counted = Census.of(run.dish)
      if counted.has_edge() { history.push(counted) }
      if counted.stops_clock() { return history }
    }

    run.tick(@mutating)
  }
}

// The same, with every advantage taken away.
pub fn Protocol.control(self) -> Protocol {
  claim result.is_level() and result.mutating.frequency == @mutating.frequency

  // Every mark keeps its place and its turn, and its yeast keeps its colors and their parts.
  claim result.layout.size == @layout.size
  claim every k, mark in result.layout {
    if @layout[k].yeast() is some(own) {
      identical(mark.with_yeast(own), @layout[k]) and mark.yeast() == own.leveled()
    } else {
      identical(mark, @layout[k])
    }
  }

  Protocol {
    layout: @layout.map(mark => if mark.yeast() is some(own) {
      mark.with_yeast(own.leveled())
    } else {
      mark
    }),
    mutating: Mutagen { ..@mutating, changes_rate: false },
  }
}

// The rates of a color in the drops that have parts of it, slowest first.
pub fn Protocol.rates_of(self, dye: Dye) -> List<Rate> {
  claim every rate: Rate {
    result.has(rate) == any mark in @layout {
      mark.yeast() is some(used) and any portion in used.portions {
        portion.dye == dye and portion.parts > 0 and portion.rate == rate
      }
    }
  }

  var rates = List<Rate>()
  for mark in @layout {
    used = mark.yeast() else continue
    for portion in used.portions {
      if portion.dye == dye and portion.parts > 0 and not rates.has(portion.rate) {
        rates.push(portion.rate)
      }
    }
  }

  rates.sorted()
}

// The colors that a drop has parts of.
pub fn Protocol.dyes(self) -> List<Dye> { Dye.all.filter(dye => not @rates_of(dye).is_empty()) }
