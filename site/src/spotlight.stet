// What the map picks out at one step of a story.
import ./chains { Link }
import ./story { Story }
import ./tastes { MillId }
import ./telling
import ./valley { Valley }

// The `moved` fields are marked at every step. The rest belong to this one.
pub data Spotlight { moved: List<Size>, fields: List<Size>, mills: List<MillId>, chain: List<Link> }

pub fn Spotlight.new(story: Story, land: Valley, number: Size) -> Spotlight {
  Spotlight {
    moved: story.moved(),
    fields: story.fields_of(number),
    mills: telling.mills_of(story, land, number),
    chain: chains.leading_to(story, number),
  }
}

pub fn Spotlight.marks(self, field: Size) -> Bool { @moved.has(field) or @fields.has(field) }
