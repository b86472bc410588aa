// The form for one day's entry, whether it's new or being corrected.
import ../rules/logbook { Logbook }
import ../words { liters, place }
import ./advice { DepotAdvice, ExpectedBurn, HandoverAdvice }
import ./choices { KindChoice, SurfaceChoice }
import ./preview { Preview }
import ./saving { save_entry }
import ./shown_fields { ShownFields }
import ./typed_number { TypedNumber }
import ./typing { Typing }

// `children` are the form's buttons.
pub view EntryForm(
  log: Logbook,
  day: Int,
  edit typing: Typing,
  children: view(),
  on.saved,
  ...form,
) {
  live before = log.through(day - 1)
  live written = log.days.get(day - 1)?.entry

  var opened_with = copy @written

  live activity = @typing.activity(@before)
  live entry = @typing.entry(@before)
  live shown = ShownFields.of(@typing, @before, @activity)

  // Advice for an earlier day would ignore what's been done since.
  live advised_on = if day >= log.days.size { @typing.rough_entry(@before) } else { none }

  // Whenever the day is refused, the preview is already saying why.
  fn show_why() { Window.focus("preview-{day}") }

  action save() {
    skip if running

    filled = @entry else return show_why()
    match await save_entry(day, filled, overwrites: @written != @opened_with) {
      :saved => await on.saved()
      :refused => show_why()
      :called_off => {}
    }
  }

  <form autocomplete="off" on.submit={save()} ...>
    <KindChoice chosen={@typing.kind(@before)} on.choose={@typing.chosen_kind = value}/>
    if @shown.drive {
      <SurfaceChoice chosen={@typing.surface(@before)} on.choose={@typing.chosen_surface = value}/>
    }
    <div class="amounts">
      if @shown.drive {
        <NumberField label="Distance (km)" required name="km" number={edit @typing.km}/>
      }
      <NumberField label="Fuel drawn (L)" required name="burned" number={edit @typing.burned}/>
      <ExpectedBurn before={@before} activity={@activity}/>
    </div>
    if @shown.drive {
      <NumberField
        label="Camp (km from the base)"
        name="camp"
        placeholder="Follows from the distance"
        number={edit @typing.camp_km}
      />
    } else if @typing.has_distance_or_camp() {
      <small class="unused">
        "A day in camp has no distance or position, so what's typed for those won't be logged."
      </small>
    }
    for slot in @shown.recovered {
      <DepotField
        label="Recovered from day {slot.laid_on}'s depot (L)"
        placeholder={slot.depot.map(
          it => "All {liters(it.remaining())} at {place(log.plan, it.km)}"
        )}
        laid_on={slot.laid_on}
        amounts={edit @typing.recovered}
      />
    }
    for slot in @shown.taken {
      <DepotField
        label="Taken from day {slot.laid_on}'s depot (L)"
        name="taken"
        placeholder={slot.depot.map(it => "None of its {liters(it.remaining())}")}
        laid_on={slot.laid_on}
        amounts={edit @typing.taken}
      />
    }
    if @shown.handover {
      <div class="amounts">
        <NumberField label="Handed over (L)" placeholder="None" number={edit @typing.delivered}/>
        <HandoverAdvice
          before={@before}
          entry={@advised_on}
          on.accept={@typing.delivered.draft.set(value)}
        />
      </div>
    }
    <div class="amounts">
      <NumberField
        label="Left in a depot (L)"
        placeholder="None"
        number={edit @typing.left_in_depot}
      />
      <DepotAdvice
        before={@before}
        entry={@advised_on}
        on.accept={@typing.left_in_depot.draft.set(value)}
      />
    </div>
    <label>"Note" <input value={edit @typing.note}/></label>
    <Preview log={log} day={day} entry={@entry} mistake={@typing.mistake(@before)}/>
    <footer>children()</footer>
  </form>
}

view NumberField(label: Str, edit number: TypedNumber, ...input) {
  <label>
    {label} <input
      inputmode="numeric"
      aria-invalid={@number.is_mistyped()}
      value={edit @number.draft}
      ...
    />
  </label>
}

view DepotField(label: Str, laid_on: Int, edit amounts: Map<Int, TypedNumber>, ...input) {
  var amount = @amounts.get(laid_on) else TypedNumber(:fuel, none)

  fn keep() {
    if @amount.is_typed() { @amounts[laid_on] = @amount } else { _ = @amounts.swap_remove(laid_on) }
  }

  <NumberField label={label} number={edit @amount} on.input={keep()} .../>
}
