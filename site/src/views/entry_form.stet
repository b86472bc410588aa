// The form for one day's entry, whether it's new or being corrected.
import widgets/dialog
import ../rules/convoy { Depot }
import ../rules/entry { Activity, Drive, Entry, ShortPickup, Withdrawal }
import ../rules/hints
import ../rules/logbook { Logbook }
import ../rules/units { DailyKm, Km, Liters }
import ../store
import ../words { liters, place }
import ./choices { KindChoice, SurfaceChoice, kind_of, likely_kind }
import ./preview { Preview }

fn blank_if_zero(amount: Liters?) -> Liters? {
  if amount == 0 { none } else { amount }
}

// `children` are the form's buttons.
pub view EntryForm(log: Logbook, day: Int, children: view(), on.saved, ...form) {
  live before = log.through(day - 1)
  live written = log.days.get(day - 1)?.entry

  var opened_with = copy @written
  var chosen_kind = @written.map(entry => kind_of(entry.activity))
  var km: DailyKm? = @written?.drive()?.km
  var camp_km: Km? = @written?.drive()?.camp_km
  var chosen_surface = @written?.drive()?.surface
  var burned: Liters? = @written?.burned
  var left_in_depot = blank_if_zero(@written?.left_in_depot)
  var delivered = blank_if_zero(@written?.delivered)
  var short_pickups: List<ShortPickup> = @written?.short_pickups else []
  var withdrawals: List<Withdrawal> = @written?.withdrawals else []
  var note: Text = @written?.note else ""

  live kind = @chosen_kind else likely_kind(@before.convoy)
  live surface = @chosen_surface else hints.surface_ahead(@before, @kind.heading else :outbound)
  live activity: Activity? = match @kind.heading {
    some(heading) =>
      @km.map(km => Activity.drive(Drive { km, surface: @surface, heading, camp_km: @camp_km }))
    none => if @kind == :storm { Activity.storm } else { Activity.halt }
  }

  // An amount that's been typed stays in sight, so that it's never dropped without a word.
  live reached = @before.convoy.depots.filter(depot => {
    is_typed = recovered_from(depot) is not none
    is_reached = @activity is some(activity) and @before.convoy.reaches(depot, activity)
    is_typed or (is_reached and depot.remaining() > 0)
  })

  live in_camp = @before.convoy.depots.filter(depot => {
    is_typed = taken_from(depot) is not none
    can_take = @activity is some(activity) and @before.convoy.can_take_from(depot, activity)
    is_typed or (can_take and depot.remaining() > 0)
  })

  live ends_at = @activity.map(activity => @before.convoy.km_after(activity))
  live shows_handover = @delivered is not none or @ends_at == log.convoy.station_km
  live entry = read_entry()

  // Advice for an earlier day would ignore what's been done since.
  live gives_advice = day >= log.days.size

  // This is none if all of it was found.
  fn recovered_from(depot: Depot) -> Liters? {
    @short_pickups.first_where(pickup => pickup.laid_on == depot.laid_on)?.recovered
  }

  fn set_recovered(laid_on: Int, amount: Liters?) {
    @short_pickups.retain(pickup => pickup.laid_on != laid_on)
    if amount is some(recovered) { @short_pickups.push(ShortPickup { laid_on, recovered }) }
  }

  fn taken_from(depot: Depot) -> Liters? {
    @withdrawals.first_where(withdrawal => withdrawal.laid_on == depot.laid_on)?.liters
  }

  fn set_taken(laid_on: Int, amount: Liters?) {
    @withdrawals.retain(withdrawal => withdrawal.laid_on != laid_on)
    if amount is some(taken) { @withdrawals.push(Withdrawal { laid_on, liters: taken }) }
  }

  fn read_entry() -> Entry? {
    Entry {
      activity: try @activity,
      burned: try @burned,
      left_in_depot: @left_in_depot else 0,
      delivered: @delivered else 0,
      short_pickups: @reached.filter_map(depot => ShortPickup {
        laid_on: depot.laid_on,
        recovered: try recovered_from(depot),
      }),
      withdrawals: @in_camp.filter_map(depot => Withdrawal {
        laid_on: depot.laid_on,
        liters: try blank_if_zero(taken_from(depot)),
      }),
      note: @note.trim(),
    }
  }

  action save() {
    skip if running

    filled = @entry else return
    seen = copy store.log
    if @written != @opened_with and not await confirm_overwriting(day) { return }
    if not await confirm_handover(seen, day, filled) { return }

    // The preview is already saying why.
    is_saved = store.write_entry(seen, day, filled) catch _ { return Window.focus("preview-{day}") }
    if is_saved { await on.saved() }
  }

  <form autocomplete="off" on.submit={save()} ...>
    <KindChoice chosen={@kind} on.choose={@chosen_kind = value}/>
    if @kind.heading is not none {
      <SurfaceChoice chosen={@surface} on.choose={@chosen_surface = value}/>
    }
    <div class="amounts">
      if @kind.heading is not none {
        <label>
          "Distance (km)" <input inputmode="numeric" required name="km" value={edit @km}/>
        </label>
      }
      <label>
        "Fuel drawn (L)" <input inputmode="numeric" required name="burned" value={edit @burned}/>
      </label>
      <small class="expected">
        if @activity is some(activity) {
          "A day like this should burn about {liters(hints.expected_burn(@before, activity))}."
        } else {
          "Count all that the tractors and the camp burned."
        }
      </small>
    </div>
    if @kind.heading is not none {
      <label>
        "Camp (km from the base)"
        <input
          inputmode="numeric"
          name="camp"
          placeholder="Follows from the distance"
          value={edit @camp_km}
        />
      </label>
    }
    for depot in @reached key depot.laid_on {
      <DepotField
        label="Recovered from day {depot.laid_on}'s depot (L)"
        placeholder="All {liters(depot.remaining())} at {place(log.plan, depot.km)}"
        at_first={recovered_from(depot)}
        on.type={set_recovered(depot.laid_on, value)}
      />
    }
    for depot in @in_camp key depot.laid_on {
      <DepotField
        label="Taken from day {depot.laid_on}'s depot (L)"
        name="taken"
        placeholder="None of its {liters(depot.remaining())}"
        at_first={taken_from(depot)}
        on.type={set_taken(depot.laid_on, value)}
      />
    }
    if @shows_handover {
      <div class="amounts">
        <label>
          "Handed over (L)" <input inputmode="numeric" placeholder="None" value={edit @delivered}/>
        </label>
        if @gives_advice
            and @entry is some(entry)
            and hints.offer_on_the_day(@before, entry) is some(offer)
            and offer > 0 {
          <Suggestion button="Hand that over" on.accept={@delivered = offer}>
            "You can spare {liters(offer)}."
          </Suggestion>
        }
      </div>
    }
    <div class="amounts">
      <label>
        "Left in a depot (L)"
        <input inputmode="numeric" placeholder="None" value={edit @left_in_depot}/>
      </label>
      if @gives_advice
          and @entry is some(entry)
          and hints.depot_idea(@before, entry) is some(idea) {
        <Suggestion button="Leave that" on.accept={@left_in_depot = idea.liters}>
          "Leaving {liters(idea.liters)} here adds {liters(idea.gain)} to the offer."
        </Suggestion>
      }
    </div>
    <label>"Note" <input value={edit @note}/></label>
    <Preview log={log} day={day} entry={@entry}/>
    <footer>children()</footer>
  </form>
}

view DepotField(label: Str, at_first: Liters?, on.type: Liters?, ...input) {
  var amount = at_first

  <label>
    {label} <input inputmode="numeric" value={edit @amount} on.input={on.type(@amount)} .../>
  </label>
}

view Suggestion(button: Str, children: view(), on.accept) {
  <small class="suggestion">
    children() " " <button type="button" class="link" on.click={on.accept()}>{button}</button>
  </small>
}

fn confirm_overwriting(day: Int) -> Bool {
  await dialog.confirm(
    "Replace the other tab's correction?",
    detail: "Day {day} has been changed in another tab since you opened it here.",
    accept: "Replace it",
    is_destructive: true,
  )
}

// The log has to take what really happened, so handing over too much is questioned and not refused.
// A day before the last isn't, since the question would ignore what's been done since.
pub fn confirm_handover(log: Logbook, day: Int, entry: Entry) -> Bool {
  claim if succeeds and result and day >= log.days.size {
    hints.taken_from_reserve(_, entry) returned 0 or dialog.confirm returned true
  }

  if day < log.days.size { return true }
  taken = hints.taken_from_reserve(log.through(day - 1), entry)
  if taken == 0 { return true }

  await dialog.confirm(
    "Log more than can be spared?",
    detail: "This takes {liters(taken)} out of the return reserve.",
    accept: "Log it anyway",
    is_destructive: true,
  )
}
