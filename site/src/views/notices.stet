// What a reader has to know before trusting the figures below.
import ../files
import ../sentences { warning }
import ../store

pub view Notices(on.start) {
  if store.is_unreadable {
    <p class="alert warning" role="alert">
      <span>
        "The log in this browser couldn't be read. "
        <button class="link" on.click={files.save_unreadable_log()}>"Download its text"</button>
        " before you change anything. You can open a backup at the foot of the page."
      </span>
    </p>
  }
  if store.is_looking_back {
    <Notice title="You're looking back." button="Back to tonight" on.accept={store.show_tonight()}>
      "This is the forecast as it stood before day {store.shown_day + 1}."
    </Notice>
  } else if store.is_sample {
    <Notice title="This is a sample traverse." button="Start your own" on.accept={on.start()}>
      "The convoy burns the fuel that it hauls. Log a day, and see what's left for the station."
    </Notice>
  }
  if warning(store.shown) is some(trouble) {
    <p class="alert danger" id="warning" role="alert">{trouble}</p>
  }
}

view Notice(title: Str, button: Str, children: view(), on.accept) {
  <div class="notice">
    <span><b>{title}</b> " " children()</span>
    <button class="small" on.click={on.accept()}>{button}</button>
  </div>
}
