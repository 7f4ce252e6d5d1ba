// The mill or the field that the viewer is asking about, and what there is to tell of it.
import shading { Vec2 }
import ./growers { every_field }
import ./market { Market }
import ./tastes { MillId, mill_count }
import ./world { World }

pub type Subject = mill(MillId) | field(Size)

pub fn subject_at(world: World, at: Vec2) -> Subject? {
  if world.layout.mill_at(world.valley, at) is some((mill, _)) { return :mill(mill) }
  :field(try world.valley.field_at(at))
}

pub fn Subject.position(self, world: World) -> Vec2 {
  match self {
    :mill(mill) => world.position_of(mill)
    :field(id) => world.valley.fields[id].house
  }
}

// The fields that a subject takes in, which for a mill is its territory.
pub fn Subject.fields(self, market: Market) -> List<Size> {
  match self {
    :field(id) => [id]
    :mill(mill) =>
      every_field(market.growers.size).filter(id => market.growers[id].standing == :held(mill))
  }
}

pub table Outcome | words: Str {
  waiting         | "waiting list"
  asking          | "offer sent"
  holding         | "holds the cart"
  not_asked       | "not needed"
}

pub data Choice { key mill: MillId, meters: Int, outcome: Outcome }

// The mills that a grower has a road to, from its first choice to its last.
pub fn choices_of(market: Market, id: Size) -> List<Choice> {
  grower = market.growers[id]
  var choices = List<Choice>()
  for mill in 0..mill_count {
    meters = grower.farm.distances[mill] else continue
    outcome: Outcome = match grower.standing {
      :held(own) if own == mill => :holding
      :applying(next) if next == mill => :asking
      else => if grower.waits_for(mill) { :waiting } else { :not_asked }
    }

    choices.push(Choice { mill, meters, outcome })
  }

  choices.sorted_by(choice => grower.farm.rank_of(choice.mill))
}
