// The form for one day's entry, whether it's new or being corrected.
import widgets/dialog
import ../rules/convoy { Depot }
import ../rules/entry { Entry }
import ../rules/hints
import ../rules/logbook { Logbook }
import ../store
import ../words { liters, place }
import ./choices { KindChoice, SurfaceChoice }
import ./preview { Preview }
import ./typed_number { TypedNumber }
import ./typing { Typing }

// `children` are the form's buttons.
pub view EntryForm(
  log: Logbook,
  day: Int,
  edit typing: Typing,
  children: view(),
  on.saved,
  ...form,
) {
  live before = log.through(day - 1)
  live written = log.days.get(day - 1)?.entry

  var opened_with = copy @written

  live kind = @typing.kind(@before)
  live activity = @typing.activity(@before)
  live entry = @typing.entry(@before)

  // An amount that's been typed stays in sight, so that it's never dropped without a word.
  live reached = depot_fields(
    @typing.recovered,
    @before.convoy.depots.filter(
      depot => @activity is some(activity) and @before.convoy.reaches(depot, activity)
    ),
  )

  live in_camp = depot_fields(
    @typing.taken,
    @before.convoy.depots.filter(
      depot => @activity is some(activity) and @before.convoy.can_take_from(depot, activity)
    ),
  )

  live ends_at = @activity.map(activity => @before.convoy.km_after(activity))
  live shows_handover = @typing.delivered.is_typed() or @ends_at == log.convoy.station_km

  // Advice for an earlier day would ignore what's been done since.
  live advised_on = if day >= log.days.size { @typing.rough_entry(@before) } else { none }

  fn depot_of(laid_on: Int) -> Depot? {
    @before.convoy.depots.first_where(depot => depot.laid_on == laid_on)
  }

  action save() {
    skip if running

    // Whenever the day is refused, the preview is already saying why.
    filled = @entry else return Window.focus("preview-{day}")
    seen = copy store.log
    if @written != @opened_with and not await confirm_overwriting(day) { return }
    if not await confirm_handover(seen, day, filled) { return }

    is_saved = store.write_entry(seen, day, filled) catch _ { return Window.focus("preview-{day}") }
    if is_saved { await on.saved() }
  }

  <form autocomplete="off" on.submit={save()} ...>
    <KindChoice chosen={@kind} on.choose={@typing.chosen_kind = value}/>
    if @kind.heading is not none {
      <SurfaceChoice chosen={@typing.surface(@before)} on.choose={@typing.chosen_surface = value}/>
    }
    <div class="amounts">
      if @kind.heading is not none {
        <NumberField label="Distance (km)" required name="km" number={edit @typing.km}/>
      }
      <NumberField label="Fuel drawn (L)" required name="burned" number={edit @typing.burned}/>
      <small class="expected">
        if @activity is some(activity) {
          "A day like this should burn about {liters(hints.expected_burn(@before, activity))}."
        } else {
          "Count all that the tractors and the camp burned."
        }
      </small>
    </div>
    if @kind.heading is not none {
      <NumberField
        label="Camp (km from the base)"
        name="camp"
        placeholder="Follows from the distance"
        number={edit @typing.camp_km}
      />
    } else if @typing.has_distance_or_camp() {
      <small class="unused">
        "A day in camp has no distance or position, so what's typed for those won't be logged."
      </small>
    }
    for laid_on in @reached {
      <DepotField
        label="Recovered from day {laid_on}'s depot (L)"
        placeholder={depot_of(laid_on)
          .map(it => "All {liters(it.remaining())} at {place(log.plan, it.km)}")}
        laid_on={laid_on}
        amounts={edit @typing.recovered}
      />
    }
    for laid_on in @in_camp {
      <DepotField
        label="Taken from day {laid_on}'s depot (L)"
        name="taken"
        placeholder={depot_of(laid_on).map(it => "None of its {liters(it.remaining())}")}
        laid_on={laid_on}
        amounts={edit @typing.taken}
      />
    }
    if @shows_handover {
      <div class="amounts">
        <NumberField label="Handed over (L)" placeholder="None" number={edit @typing.delivered}/>
        if @advised_on is some(entry)
            and hints.offer_on_the_day(@before, entry) is some(offer)
            and offer > 0 {
          <Suggestion button="Hand that over" on.accept={@typing.delivered.draft.set(offer)}>
            "You can spare {liters(offer)}."
          </Suggestion>
        }
      </div>
    }
    <div class="amounts">
      <NumberField
        label="Left in a depot (L)"
        placeholder="None"
        number={edit @typing.left_in_depot}
      />
      if @advised_on is some(entry) and hints.depot_idea(@before, entry) is some(idea) {
        <Suggestion button="Leave that" on.accept={@typing.left_in_depot.draft.set(idea.liters)}>
          "Leaving {liters(idea.liters)} here adds {liters(idea.gain)} to the offer."
        </Suggestion>
      }
    </div>
    <label>"Note" <input value={edit @typing.note}/></label>
    <Preview log={log} day={day} entry={@entry} mistake={@typing.mistake(@before)}/>
    <footer>children()</footer>
  </form>
}

// The depots that get a field, by the day that each was laid. One that has an amount keeps its
// field even if a change to the log has taken the depot away.
fn depot_fields(typed: Map<Int, TypedNumber>, at_hand: [Depot]) -> List<Int> {
  untyped = at_hand.filter(depot => depot.remaining() > 0 and not typed.has(depot.laid_on))
  (typed.keys() + untyped.map(depot => depot.laid_on)).sorted()
}

view NumberField(label: Str, edit number: TypedNumber, ...input) {
  <label>
    {label} <input
      inputmode="numeric"
      aria-invalid={@number.is_mistyped()}
      value={edit @number.draft}
      ...
    />
  </label>
}

view DepotField(label: Str, laid_on: Int, edit amounts: Map<Int, TypedNumber>, ...input) {
  var amount = @amounts.get(laid_on) else TypedNumber(:fuel, none)

  fn keep() {
    if @amount.is_typed() { @amounts[laid_on] = @amount } else { _ = @amounts.swap_remove(laid_on) }
  }

  <NumberField label={label} number={edit @amount} on.input={keep()} .../>
}

view Suggestion(button: Str, children: view(), on.accept) {
  <small class="suggestion">
    children() " " <button type="button" class="link" on.click={on.accept()}>{button}</button>
  </small>
}

fn confirm_overwriting(day: Int) -> Bool {
  await dialog.confirm(
    "Replace the other tab's correction?",
    detail: "Day {day} has been changed in another tab since you opened it here.",
    accept: "Replace it",
    is_destructive: true,
  )
}

// The log has to take what really happened, so handing over too much is questioned and not refused.
// A day before the last isn't, since the question would ignore what's been done since.
pub fn confirm_handover(log: Logbook, day: Int, entry: Entry) -> Bool {
  claim if succeeds and result and day >= log.days.size {
    hints.taken_from_reserve(_, entry) returned 0 or dialog.confirm returned true
  }

  if day < log.days.size { return true }
  taken = hints.taken_from_reserve(log.through(day - 1), entry)
  if taken == 0 { return true }

  await dialog.confirm(
    "Log more than can be spared?",
    detail: "This takes {liters(taken)} out of the return reserve.",
    accept: "Log it anyway",
    is_destructive: true,
  )
}
