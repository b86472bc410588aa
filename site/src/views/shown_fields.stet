// Decides which of an entry's fields are drawn. An amount that's been typed stays in sight, so that
// it's never dropped without a word.
import ../rules/convoy { Convoy, Depot }
import ../rules/entry { Activity }
import ../rules/logbook { Logbook }
import ./typed_number { TypedNumber }
import ./typing { Typing }

// `drive` stands for the snow, the distance and the camp.
pub data ShownFields {
  drive: Bool,
  recovered: List<DepotSlot>,
  taken: List<DepotSlot>,
  handover: Bool,
}

// `depot` is none if a change to the log has taken it away since its amount was typed.
pub data DepotSlot { key laid_on: Int, depot: Depot? }

// `before` is the log up to the previous evening, and `activity` is the one that's been typed.
pub fn ShownFields.of(typing: Typing, before: Logbook, activity: Activity?) -> ShownFields {
  convoy = before.convoy
  ShownFields {
    drive: typing.is_drive(before),
    recovered: slots(
      convoy,
      typing.recovered,
      depot => activity is some(it) and convoy.reaches(depot, it),
    ),
    taken: slots(
      convoy,
      typing.taken,
      depot => activity is some(it) and convoy.can_take_from(depot, it),
    ),
    handover: typing.delivered.is_typed()
      or activity.map(it => convoy.km_after(it)) == convoy.station_km,
  }
}

fn slots(
  convoy: Convoy,
  typed: Map<Int, TypedNumber>,
  is_at_hand: fn(Depot) -> Bool,
) -> List<DepotSlot> {
  untyped = convoy.depots.filter(
    depot => is_at_hand(depot) and depot.remaining() > 0 and not typed.has(depot.laid_on)
  )
  (typed.keys() + untyped.map(depot => depot.laid_on)).sorted().map(laid_on => DepotSlot {
    laid_on,
    depot: convoy.depots.first_where(depot => depot.laid_on == laid_on),
  })
}
