// Whether a change helped.
import ./growers { every_field }
import ./stills { Still }

// `meters` is the total of the placed growers' trips, one way.
pub data Figures { placed: Int, at_nearest: Int, meters: Int }

// `better_off` and `worse_off` count growers whether or not they moved.
pub data Verdict { before: Figures, after: Figures, better_off: Int, worse_off: Int }

pub fn compare(before: Still, after: Still) -> Verdict {
  ids = every_field(before.places.size)
  Verdict {
    before: figures_of(before),
    after: figures_of(after),
    better_off: ids.count(id => beats(trip_of(after, id), trip_of(before, id))),
    worse_off: ids.count(id => beats(trip_of(before, id), trip_of(after, id))),
  }
}

fn figures_of(still: Still) -> Figures {
  ids = every_field(still.places.size)
  trips = ids.filter_map(id => trip_of(still, id))
  Figures {
    placed: trips.size,
    at_nearest: ids.count(id => is_at_nearest(still, id)),
    meters: trips.sum(),
  }
}

// The meters to a grower's mill, if it has one.
fn trip_of(still: Still, field: Size) -> Int? {
  :held(mill) = still.places[field] else return none
  still.meters(field, mill)
}

// Of two mills that tie for nearest, either will do.
fn is_at_nearest(still: Still, field: Size) -> Bool {
  trip = trip_of(still, field) else return false
  not still.setting.farms[field].distances.any(other => other is some(meters) and meters < trip)
}

// A shorter trip beats a longer one, and any mill beats none.
fn beats(this: Int?, that: Int?) -> Bool {
  this is some(near) and (if that is some(far) { near < far } else { true })
}
