// Who made whom move, on the way to one step of a story.
import ./stills { Still }
import ./story { Story }
import ./tastes { MillId, mill_count }

// A move by the grower at `from` made the one at `to` move.
pub data Link { from: Size, to: Size }

// A free place, with the grower that left it, if any did, and the chain that led to that.
data Vacancy { leaver: Size? = none, chain: List<Link> = [] }

// `unseated_by` has the chain that last cost each grower its place. A mill is taken to fill the
// oldest of its `vacancies` first.
data Causes { unseated_by: List<List<Link>>, vacancies: List<List<Vacancy>> }

// The links in order, from the change or the leak up to this step.
pub fn leading_to(story: Story, number: Size) -> List<Link> {
  var chain = List<Link>()
  var causes = Causes {
    unseated_by: List.filled(story.first().places.size, []),
    vacancies: List.filled_by(
      mill_count,
      mill => List.filled(room_at(story.first(), mill), Vacancy {}),
    ),
  }

  for k, step in story.steps[..number] {
    (before, after) = (story.stills[k], story.stills[k + 1])
    chain = match step {
      :changed(_, _) | :leaked(_) => causes.begin(before, after)
      :offer_taken(field, mill, displaced) => causes.follow_offer(field, mill, displaced)
      :called(field, mill) => causes.follow_call(field, mill, before)
      :unplaced(field) => causes.unseated_by[field]
    }
  }

  chain
}

fn room_at(still: Still, mill: MillId) -> Size {
  still.setting.mills[mill].places - still.held_at(mill)
}

// A change begins a chain at each grower that it upsets, and at each place that it adds.
fn Causes.begin(edit self, before: Still, after: Still) -> List<Link> {
  for field in after.moved_since(before) {
    @unseated_by[field].clear()
    if before.places[field] is :held(mill) { @vacancies[mill].push(Vacancy { leaver: field }) }
  }

  for mill in 0..mill_count {
    edit free = @vacancies[mill]
    free.truncate(room_at(after, mill))
    free.grow_by(room_at(after, mill) - free.size, Vacancy {})
  }

  []
}

fn Causes.follow_offer(edit self, field: Size, mill: MillId, displaced: Size?) -> List<Link> {
  rival = displaced else {
    _ = @vacancies[mill].remove(0)
    return @unseated_by[field]
  }

  @unseated_by[rival] = @unseated_by[field] + [Link { from: field, to: rival }]
  @unseated_by[rival]
}

fn Causes.follow_call(edit self, field: Size, mill: MillId, before: Still) -> List<Link> {
  Vacancy { leaver, chain } = @vacancies[mill].remove(0)
  links = if leaver is some(from) and from != field {
    chain + [Link { from, to: field }]
  } else {
    chain
  }

  if before.places[field] is :held(left) {
    @vacancies[left].push(Vacancy { leaver: field, chain: links })
  }

  links
}
