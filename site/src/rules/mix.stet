// What's in the pipette.
import ./strain { Dye, Rate, Strain }

pub const most_parts = 20
pub type Parts = Int where 0 <= it <= most_parts

pub data Portion { key dye: Dye, parts: Parts = most_parts / 2, rate: Rate = 100 }
pub data Mix { portions: List<Portion> }

pub fn Portion.strain(self) -> Strain {
  claim result.dye == @dye and result.rate == @rate and result.mutations == 0

  Strain { dye: @dye, rate: @rate }
}

pub fn Mix.even() -> Mix { Mix { portions: Dye.all.map(dye => Portion { dye }) } }

pub fn Mix.total(self) -> Int { @portions.sum(portion => portion.parts) }

pub fn Mix.parts_of(self, dye: Dye) -> Parts {
  @portions.first_where(portion => portion.dye == dye)?.parts else 0
}

pub fn Mix.has_same_parts(self, other: Mix) -> Bool {
  Dye.all.all(dye => @parts_of(dye) == other.parts_of(dye))
}

// These colors and rates, in the other's parts.
pub fn Mix.in_parts_of(self, other: Mix) -> Mix {
  Mix {
    portions: @portions.map(portion => Portion { ..portion, parts: other.parts_of(portion.dye) }),
  }
}

pub spec fn Mix.lists_each_color_once(self) -> Bool {
  @portions.all_distinct(portion => portion.dye)
}

pub spec fn Mix.has_parts_of(self, kind: Strain) -> Bool {
  any portion in @portions { portion.parts > 0 and portion.strain() == kind }
}

pub spec fn Mix.is_level(self) -> Bool {
  every portion in @portions { portion.rate == 100 }
}

// These colors and parts, with no advantage to any.
pub fn Mix.leveled(self) -> Mix {
  claim result.is_level() and result.portions.size == @portions.size
  claim every place, portion in result.portions {
    portion.dye == @portions[place].dye and portion.parts == @portions[place].parts
  }

  Mix { portions: @portions.map(portion => Portion { ..portion, rate: 100 }) }
}

pub spec fn parts_before(mix: Mix, place: Int) -> Int {
  mix.portions[..place.clamp(0, mix.portions.size)].sum(portion => portion.parts)
}

// The place in the list of the portion that owns this number. Each portion owns as many numbers as
// it has parts, wherever it is in the list.
pub fn Mix.owner_of(self, number: Size) -> Size? {
  claim (result is none) == (number >= @total())
  claim if result is some(place) {
    place < @portions.size and parts_before(self, place) <= number < parts_before(self, place + 1)
  }

  var passed = 0
  for place, portion in @portions {
    passed += portion.parts
    if number < passed { return place }
  }

  none
}

expect List.filled_by(51, number => Mix.even().owner_of(number)).count(owner => owner == 0) == 10
expect List.filled_by(51, number => Mix.even().owner_of(number)).count(owner => owner == 4) == 10
