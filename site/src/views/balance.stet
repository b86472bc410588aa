// Where every liter that was loaded is now.
import ../rules/convoy { Convoy }
import ../words { liters }

table Account | label: Str {
  burned      | "Burned"
  delivered   | "Delivered"
  depots      | "In depots"
  aboard      | "Still aboard"
}

fn amount(convoy: Convoy, account: Account) -> Int {
  match account {
    :burned => convoy.burned
    :delivered => convoy.delivered
    :depots => convoy.in_depots()
    :aboard => convoy.aboard
  }
}

pub view Balance(convoy: Convoy) {
  <section class="panel" id="balance">
    <h2>"{liters(convoy.loaded)} loaded"</h2>
    <div class="bar" aria-hidden="true">
      for account in Account.all {
        share = F64(amount(convoy, account)) / F64(convoy.loaded)
        <span class="account-{account.name}" style.width="{share * 100.0}%"></span>
      }
    </div>
    <dl>
      for account in Account.all {
        <div>
          <dt><span class="swatch account-{account.name}"></span>{account.label}</dt>
          <dd>{liters(amount(convoy, account))}</dd>
        </div>
      }
    </dl>
  </section>
}
