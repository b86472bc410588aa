// All that's been typed or chosen in an entry's form, whether or not it makes an entry yet.
import ../rules/entry { Activity, Drive, Entry, ShortPickup, Surface, Withdrawal }
import ../rules/hints
import ../rules/logbook { Logbook }
import ./choices { Kind, kind_of, likely_kind }
import ./typed_number { TypedNumber }

// `recovered` and `taken` go by the day that a depot was laid, and have no blanks.
pub data Typing {
  chosen_kind: Kind?,
  chosen_surface: Surface?,
  km: TypedNumber,
  camp_km: TypedNumber,
  burned: TypedNumber,
  left_in_depot: TypedNumber,
  delivered: TypedNumber,
  recovered: Map<Int, TypedNumber>,
  taken: Map<Int, TypedNumber>,
  note: Text,
}

// `written` is none for a new day.
pub fn Typing.of(written: Entry?) -> Typing {
  drive = written?.drive()
  Typing {
    chosen_kind: written.map(entry => kind_of(entry.activity)),
    chosen_surface: drive?.surface,
    km: TypedNumber(:distance, drive?.km),
    camp_km: TypedNumber(:position, drive?.camp_km),
    burned: TypedNumber(:fuel, written?.burned),
    left_in_depot: TypedNumber(:fuel, blank_if_zero(written?.left_in_depot)),
    delivered: TypedNumber(:fuel, blank_if_zero(written?.delivered)),
    recovered: Map.of(
      written?.short_pickups else [],
      it => (it.laid_on, TypedNumber(:fuel, it.recovered)),
    ),
    taken: Map.of(written?.withdrawals else [], it => (it.laid_on, TypedNumber(:fuel, it.liters))),
    note: written?.note else "",
  }
}

fn blank_if_zero(amount: Int?) -> Int? {
  if amount == 0 { none } else { amount }
}

pub fn Typing.has_distance_or_camp(self) -> Bool { @km.is_typed() or @camp_km.is_typed() }

// In each of these, `before` is the log up to the previous evening.
pub fn Typing.kind(self, before: Logbook) -> Kind { @chosen_kind else likely_kind(before.convoy) }

pub fn Typing.is_drive(self, before: Logbook) -> Bool { @kind(before).heading is not none }

pub fn Typing.surface(self, before: Logbook) -> Surface {
  @chosen_surface else hints.surface_ahead(before, @kind(before).heading else :outbound)
}

// Choosing what the form would have shown anyway is no change.
pub fn Typing.differs_from(self, start: Typing, before: Logbook) -> Bool {
  @as_shown(before) != start.as_shown(before)
}

fn Typing.as_shown(self, before: Logbook) -> Typing {
  Typing { ..self, chosen_kind: @kind(before), chosen_surface: @surface(before) }
}

pub fn Typing.activity(self, before: Logbook) -> Activity? {
  kind = @kind(before)
  heading = kind.heading else return if kind == :storm { Activity.storm } else { Activity.halt }
  Activity.drive(Drive {
    km: try @km.value(),
    surface: @surface(before),
    heading,
    camp_km: @camp_km.value(),
  })
}

// This leaves out whatever is mistyped, so it's only for giving advice.
pub fn Typing.rough_entry(self, before: Logbook) -> Entry? {
  Entry {
    activity: try @activity(before),
    burned: try @burned.value(),
    left_in_depot: @left_in_depot.value() else 0,
    delivered: @delivered.value() else 0,
    short_pickups: @recovered.keys()
      .sorted()
      .filter_map(laid_on => ShortPickup { laid_on, recovered: try @recovered[laid_on].value() }),
    withdrawals: @taken.keys().sorted().filter_map(laid_on => Withdrawal {
      laid_on,
      liters: try blank_if_zero(@taken[laid_on].value()),
    }),
    note: @note.trim(),
  }
}

pub fn Typing.entry(self, before: Logbook) -> Entry? {
  if @mistake(before) is none { @rough_entry(before) } else { none }
}

// What's wrong with the first number that the day needs and that doesn't read.
pub fn Typing.mistake(self, before: Logbook) -> Text? {
  of_drive: List<TypedNumber> = if @is_drive(before) { [@km, @camp_km] } else { [] }
  amounts = [@burned, @delivered, @left_in_depot] + @recovered.values() + @taken.values()
  (of_drive + amounts).first_where(number => number.is_mistyped())?.why_mistyped()
}
