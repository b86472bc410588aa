// The message that the leader sends to the base and the station each evening.
import icons { Icon }
import unicode
import widgets/toasts
import ../copying { Copying }
import ../rules/forecast { Forecast }
import ../rules/report { RoundFigures }
import ../sentences { homecoming, position, warning }
import ../words { date, liters }

pub view EveningReport(ahead: Forecast) {
  if ahead.log.days.is_empty() { return }

  <Report text={report_text(ahead)}/>
}

view Report(text: Str) {
  // The button copies the text that's drawn beside it, and saves nothing.
  claim before Copying.write(copied) { copied == text }
  claim never uses Storage

  fn copy_text() {
    if await Copying.write(text) is :copied {
      toasts.show("Copied the report.", kind: :success)
    } else {
      toasts.show(
        "The browser refused to copy the report. Select it and copy it by hand.",
        kind: :error,
      )
    }
  }

  <section class="panel" id="report">
    <header>
      <h2>"Evening report"</h2>
      <button class="small" on.click={await copy_text()}>
        <Icon name={icons.clipboard}/>"Copy the report"
      </button>
    </header>
    <p>{text}</p>
  </section>
}

fn report_text(ahead: Forecast) -> Text {
  (plan, round) = (ahead.log.plan, RoundFigures.of(ahead))
  var sentences: List<Text> = [
    plan.name,
    "{position(ahead.log)}, with {liters(round.aboard)} aboard",
  ]

  if ahead.arrival() is :due(day) {
    sentences.push("Due at {plan.station()} about {date(plan, day)}")
  }

  if round.delivered > 0 { sentences.push("Handed over {liters(round.delivered)}") }
  if round.offer is some(offer) {
    still = if round.delivered > 0 { "still " } else { "" }
    sentences.push("Can {still}hand over {liters(offer)}")
  }

  sentences.push(warning(ahead) else homecoming(ahead))
  sentences.map(plain_sentence).join(" ")
}

// A browser hides extra spaces and line breaks, and a messenger may garble a no-break space.
fn plain_sentence(text: Str) -> Text {
  plain = unicode.words(text).join(" ")
  if plain.ends_with(".") { plain } else { "{plain}." }
}
