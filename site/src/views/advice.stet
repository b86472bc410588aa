// The advice that an entry's form gives under its fields. In each view, `before` is the log up to
// the previous evening.
import ../rules/entry { Activity, Entry }
import ../rules/hints
import ../rules/logbook { Logbook }
import ../words { liters }

pub view ExpectedBurn(before: Logbook, activity: Activity?) {
  <small class="expected">
    if activity is some(chosen) {
      "A day like this should burn about {liters(hints.expected_burn(before, chosen))}."
    } else {
      "Count all that the tractors and the camp burned."
    }
  </small>
}

pub view HandoverAdvice(before: Logbook, entry: Entry?, on.accept: Int) {
  if entry is some(filled) and hints.offer_on_the_day(before, filled) is some(offer) and offer > 0 {
    <Suggestion button="Hand that over" on.accept={on.accept(offer)}>
      "You can spare {liters(offer)}."
    </Suggestion>
  }
}

pub view DepotAdvice(before: Logbook, entry: Entry?, on.accept: Int) {
  if entry is some(filled) and hints.depot_idea(before, filled) is some(idea) {
    <Suggestion button="Leave that" on.accept={on.accept(idea.liters)}>
      "Leaving {liters(idea.liters)} here adds {liters(idea.gain)} to the offer."
    </Suggestion>
  }
}

view Suggestion(button: Str, children: view(), on.accept) {
  <small class="suggestion">
    children() " " <button type="button" class="link" on.click={on.accept()}>{button}</button>
  </small>
}
