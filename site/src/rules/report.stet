// The evening report's liters, in round figures that can be read out over the radio.
import ./forecast { Forecast }
import ./reserve { Amount }

const thousand = 1000

// `offer` is none once the convoy is heading home.
pub data RoundFigures { aboard: Amount, delivered: Amount, offer: Amount? }

spec fn is_round(figure: Int, exact: Int) -> Bool {
  if exact < 1000 { figure == exact } else { figure % 1000 == 0 }
}

spec fn is_nearest(figure: Int, exact: Int) -> Bool {
  is_round(figure, exact) and figure - 500 <= exact < figure + 500
}

pub fn RoundFigures.of(ahead: Forecast) -> RoundFigures {
  claim is_nearest(result.aboard, ahead.log.convoy.aboard)
  claim is_nearest(result.delivered, ahead.log.convoy.delivered)
  claim (result.offer is none) == (ahead.log.convoy.heading == :homeward)
  claim if result.offer is some(offer) {
    is_round(offer, ahead.handover.offer) and offer <= ahead.handover.offer < offer + 1000
  }

  // A station that takes all that the report offers leaves the convoy its return reserve.
  claim if result.offer is some(offer) and offer > 0 {
    ahead.handover.reserve is some(needed) and ahead.handover.start.aboard - offer >= needed
  }

  convoy = ahead.log.convoy

  // The exact offer is all that's above the reserve, so it can't be rounded up.
  offer = if convoy.heading == :outbound { some(rounded_down(ahead.handover.offer)) } else { none }
  RoundFigures { aboard: nearest(convoy.aboard), delivered: nearest(convoy.delivered), offer }
}

fn nearest(liters: Amount) -> Amount {
  if liters < thousand { liters } else { rounded_down(liters + thousand / 2) }
}

fn rounded_down(liters: Amount) -> Amount {
  if liters < thousand { liters } else { liters - liters % thousand }
}
