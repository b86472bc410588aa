// Every evening's entry, with a way to correct each.
import fields
import icons { Icon }
import extra/data_table
import widgets/toasts
import ../rules/entry { Surface }
import ../rules/logbook { Day, Logbook }
import ../store
import ../words { date, describe }
import ./entry_form { EntryForm }
import ./typing { Typing }
import ./unsaved { FormDialog }

// `depot` is what was left, less what was picked up, and is for sorting.
data Row {
  day: Int,
  activity: Text,
  surface: Surface?,
  km: Int,
  burned: Int,
  picked_up: Int,
  left: Int,
  depot: Int,
  delivered: Int,
  aboard: Int,
  note: Text,
}

Row is fields.Fields

fn row_of(day: Day) -> Row {
  drive = day.entry.drive()
  Row {
    day: day.evening.day,
    activity: describe(day.entry.activity),
    surface: drive?.surface,
    km: drive?.km else 0,
    burned: day.entry.burned,
    picked_up: day.pickups().sum(pickup => pickup.liters),
    left: day.entry.left_in_depot,
    depot: day.evening.in_depots() - day.morning.in_depots(),
    delivered: day.entry.delivered,
    aboard: day.evening.aboard,
    note: day.entry.note,
  }
}

const columns: List<data_table.Column> = [
  data_table.column("day", "Day"),
  data_table.column("activity", "Conditions", cell_class: "wrap"),
  data_table.column("km", "km"),
  data_table.column("burned", "Burned (L)"),
  data_table.column("depot", "Depot (L)"),
  data_table.column("delivered", "Delivered (L)"),
  data_table.column("aboard", "Aboard (L)"),
  data_table.actions_column("Correct"),
]

pub view LogTable(log: Logbook) {
  var correcting: Int? = none
  live table =
    data_table.table(log.days.map(row_of), row => "{row.day}", columns, default_sort: "-day")

  // Another tab may remove the day while it's being corrected.
  live is_gone = @correcting is some(day) and day > store.log.days.size

  task close_if_gone {
    run while @is_gone

    day = @correcting else return
    toasts.show(
      "Day {day} was removed in another tab, so its correction wasn't saved.",
      kind: :error,
    )
    @correcting = none
  }

  <data_table.Table
    table={@table}
    label="Logbook"
    id="logbook"
    empty="Nothing is logged yet. Each evening's entry will appear here."
  >
    view cell(row, field) {
      match field {
        "day" => <span>
          <b>"{row.day}"</b> " " <span class="muted">{date(log.plan, row.day)}</span>
        </span>
        "activity" => <Conditions row={row}/>
        "km" => "{count(row.km)}"
        "burned" => "{row.burned.with_commas()}"
        "depot" => "{depot_change(row)}"
        "delivered" => "{count(row.delivered)}"
        "aboard" => "{row.aboard.with_commas()}"
        else => <button
          class="ghost icon small"
          aria-label="Correct day {row.day}"
          on.click={@correcting = row.day}
        >
          <Icon name={icons.pencil}/>
        </button>
      }
    }
  </data_table.Table>
  if log.days.size > data_table.Query {}.page_size { <data_table.Footer table={@table}/> }
  if @correcting is some(day) and not @is_gone {
    <Correction day={day} on.close={@correcting = none}/>
  }
}

view Conditions(row: Row) {
  <div class="conditions">
    <span class="swatch" data-surface={row.surface}></span>
    {row.activity}
    if not row.note.is_empty() { <small class="muted">{row.note}</small> }
  </div>
}

fn count(amount: Int) -> Text {
  if amount == 0 { "–" } else { amount.with_commas() }
}

fn depot_change(row: Row) -> Text {
  moves = [("took", row.picked_up), ("left", row.left)].filter(((_, amount)) => amount > 0)
  if moves.is_empty() { return "–" }
  moves.map(((verb, amount)) => "{verb} {amount.with_commas()}").join(", ")
}

view Correction(day: Int, on.close) {
  var start = Typing.of(store.log.days[day - 1].entry)
  var typing = copy @start

  live before = store.log.through(day - 1)

  fn finish(news: Str) {
    toasts.show(news, kind: :success)
    on.close()
  }

  <FormDialog
    is_unsaved={@typing.differs_from(@start, @before)}
    aria-label="Correction"
    on.close={on.close()}
  >
    <h2>"Day {day}, {date(store.log.plan, day)}"</h2>
    <EntryForm
      id="correction"
      log={store.log}
      day={day}
      typing={edit @typing}
      on.saved={finish("Corrected day {day}.")}
    >
      if day == store.log.days.size {
        <button
          type="button"
          class="ghost danger"
          on.click={if store.remove_last_day() { finish("Removed day {day}.") }}
        >
          "Remove this day"
        </button>
      }
      <button type="button" on.click={on.close()}>"Cancel"</button>
      <button class="primary">"Save"</button>
    </EntryForm>
  </FormDialog>
}
