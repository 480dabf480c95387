// Trying a dish again with another mix.
import ../rules/mix { Mix }
import ./marks { Mark }

// Whether all the drops, dabs and streaks have the same parts as one another.
pub fn has_one_recipe(layout: [Mark]) -> Bool {
  claim result == every a in layout {
    every b in layout {
      if a.yeast() is some(one) and b.yeast() is some(other) { one.has_same_parts(other) }
    }
  }

  first = layout.first_where(mark => mark.yeast() is not none)?.yeast() else return true
  layout.all(mark => (mark.yeast() else first).has_same_parts(first))
}

// All the yeast takes the pipette's rates, and its parts too unless that would make different drops
// alike.
pub fn of(layout: [Mark], pipette: Mix) -> List<Mark> {
  // Nothing changes but the yeast, so every mark keeps its place and its turn.
  claim result.size == layout.size
  claim every k, mark in result {
    identical(mark.with_yeast(layout[k].yeast() else pipette), layout[k])
  }

  // No founder can have a rate that the pipette doesn't show for its color.
  claim every mark in result {
    if mark.yeast() is some(used) {
      used.portions.size == pipette.portions.size and every place, portion in used.portions {
        portion.strain() == pipette.portions[place].strain()
      }
    }
  }

  claim every k, mark in result {
    if mark.yeast() is some(used) {
      layout[k].yeast() is some(own) and every place, portion in used.portions {
        portion.parts
          == (if has_one_recipe(layout) {
            pipette.portions[place].parts
          } else {
            own.parts_of(portion.dye)
          })
      }
    }
  }

  takes_parts = has_one_recipe(layout)
  layout.map(mark => {
    own = mark.yeast() else return mark
    mark.with_yeast(if takes_parts { pipette } else { pipette.in_parts_of(own) })
  })
}
