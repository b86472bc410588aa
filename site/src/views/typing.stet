// All that's been typed or chosen in an entry's form, whether or not it makes an entry yet.
import editing { Draft }
import ../rules/entry { Activity, Drive, Entry, ShortPickup, Surface, Withdrawal }
import ../rules/hints
import ../rules/logbook { Logbook }
import ../rules/units { DailyKm, Km, Liters }
import ./choices { Kind, kind_of, likely_kind }

// Each number is a draft, which keeps text that doesn't read. A plain var would take that for a
// blank, and lose it as soon as its field wasn't drawn.
//
// `recovered` and `taken` go by the day that a depot was laid, and have no blanks.
pub data Typing {
  chosen_kind: Kind?,
  chosen_surface: Surface?,
  km: Draft<DailyKm?>,
  camp_km: Draft<Km?>,
  burned: Draft<Liters?>,
  left_in_depot: Draft<Liters?>,
  delivered: Draft<Liters?>,
  recovered: Map<Int, Draft<Liters?>>,
  taken: Map<Int, Draft<Liters?>>,
  note: Text,
}

// `written` is none for a new day.
pub fn Typing.of(written: Entry?) -> Typing {
  drive = written?.drive()
  Typing {
    chosen_kind: written.map(entry => kind_of(entry.activity)),
    chosen_surface: drive?.surface,
    km: Draft.of(drive?.km),
    camp_km: Draft.of(drive?.camp_km),
    burned: Draft.of(written?.burned),
    left_in_depot: Draft.of(blank_if_zero(written?.left_in_depot)),
    delivered: Draft.of(blank_if_zero(written?.delivered)),
    recovered: Map.of(
      written?.short_pickups else [],
      it => (it.laid_on, Draft.of(some(it.recovered))),
    ),
    taken: Map.of(written?.withdrawals else [], it => (it.laid_on, Draft.of(some(it.liters)))),
    note: written?.note else "",
  }
}

fn blank_if_zero(amount: Liters?) -> Liters? {
  if amount == 0 { none } else { amount }
}

pub fn is_typed(amount: Draft<Liters?>) -> Bool { not amount.text().is_blank() }
pub fn is_mistyped(amount: Draft<Liters?>) -> Bool { is_typed(amount) and amount.value() is none }
pub fn Typing.is_km_mistyped(self) -> Bool { not @km.text().is_blank() and @km.value() is none }

pub fn Typing.is_camp_mistyped(self) -> Bool {
  not @camp_km.text().is_blank() and @camp_km.value() is none
}

pub fn Typing.has_distance_or_camp(self) -> Bool {
  not @km.text().is_blank() or not @camp_km.text().is_blank()
}

// In each of these, `before` is the log up to the previous evening.
pub fn Typing.kind(self, before: Logbook) -> Kind { @chosen_kind else likely_kind(before.convoy) }

pub fn Typing.surface(self, before: Logbook) -> Surface {
  @chosen_surface else hints.surface_ahead(before, @kind(before).heading else :outbound)
}

// Choosing what the form would have shown anyway is no change.
pub fn Typing.differs_from(self, start: Typing, before: Logbook) -> Bool {
  @as_shown(before) != start.as_shown(before)
}

fn Typing.as_shown(self, before: Logbook) -> Typing {
  Typing { ..self, chosen_kind: @kind(before), chosen_surface: @surface(before) }
}

pub fn Typing.activity(self, before: Logbook) -> Activity? {
  kind = @kind(before)
  heading = kind.heading else return if kind == :storm { Activity.storm } else { Activity.halt }
  Activity.drive(Drive {
    km: try @km.value(),
    surface: @surface(before),
    heading,
    camp_km: @camp_km.value(),
  })
}

// This leaves out whatever is mistyped, so it's only for giving advice.
pub fn Typing.rough_entry(self, before: Logbook) -> Entry? {
  Entry {
    activity: try @activity(before),
    burned: try @burned.value(),
    left_in_depot: @left_in_depot.value() else 0,
    delivered: @delivered.value() else 0,
    short_pickups: @recovered.keys()
      .sorted()
      .filter_map(laid_on => ShortPickup { laid_on, recovered: try @recovered[laid_on].value() }),
    withdrawals: @taken.keys().sorted().filter_map(laid_on => Withdrawal {
      laid_on,
      liters: try blank_if_zero(@taken[laid_on].value()),
    }),
    note: @note.trim(),
  }
}

pub fn Typing.entry(self, before: Logbook) -> Entry? {
  if @mistake(before) is none { @rough_entry(before) } else { none }
}

// What's wrong with the first number that the day needs and that doesn't read.
pub fn Typing.mistake(self, before: Logbook) -> Text? {
  if @kind(before).heading is not none {
    if @is_km_mistyped() { return unreadable(@km.text(), "kilometers from 1 to 500") }
    if @is_camp_mistyped() {
      return unreadable(@camp_km.text(), "kilometers from 0 to 5,000")
    }
  }

  amounts = [@burned, @delivered, @left_in_depot] + @recovered.values() + @taken.values()
  wrong = try amounts.first_where(amount => is_mistyped(amount))
  unreadable(wrong.text(), "liters from 0 to 10,000,000")
}

fn unreadable(text: Str, wanted: Str) -> Text { "“{text}” isn't a whole number of {wanted}." }
