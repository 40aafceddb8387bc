// The table of everything that came in and everything that it's predicted to become.
import fields
import extra/data_table { column }
import ../rules/ledger { Ledger, Section }
import ../rules/make { Make }
import ../rules/stream { Stream }
import ../rules/units { Hundredths, kilograms }
import ./words { number }

pub data Account {
  name: Text,
  role: Text,
  weight: Hundredths,
  fat: Hundredths,
  protein: Hundredths,
  id: Int = 0,
}

pub Account is fields.Fields

fn Account.of(name: Str, role: Str, stream: Stream) -> Account {
  Account {
    name,
    role,
    weight: kilograms(stream.weight()),
    fat: kilograms(stream.fat),
    protein: kilograms(stream.protein),
  }
}

// The entries, and then their total, which has no role.
fn rows_of(section: Section, total_name: Str) -> List<Account> {
  section.entries.map(entry => Account.of(entry.name, entry.role.label, entry.stream))
    + [Account.of(total_name, "", section.total)]
}

fn accounts_of(make: Make) -> List<Account> {
  Ledger { incoming, outgoing } = Ledger.of(make)
  var accounts = rows_of(incoming, "Total in") + rows_of(outgoing, "Total out")
  for at in 0..accounts.size { accounts[at].id = at }
  accounts
}

// Sorting would part the totals from what they add up.
const columns = [
  column("name", "What", sortable: false, cell_class: "wrap"),
  column("role", "Counted as", sortable: false),
  column("weight", "Weight kg", sortable: false),
  column("fat", "Fat kg", sortable: false),
  column("protein", "Protein kg", sortable: false),
]

pub view Accounts(make: Make) {
  live table =
    data_table.table(accounts_of(make), account => "{account.id}", columns, is_paged: false)

  <section class="record accounts">
    <h2>"Where the milk goes"</h2>
    <p class="hint">
      "The predictions balance to the milligram. Each figure is rounded to the nearest 10 grams."
    </p>
    <data_table.Table table={@table} label="The day’s balance" cards={false} cell={Cell}/>
  </section>
}

view Cell(account: Account, field: Text) {
  match field {
    "name" => <span class.total={account.role.is_empty()}>{account.name}</span>
    "role" => "{account.role}"
    "weight" => "{number(account.weight)}"
    "fat" => "{number(account.fat)}"
    else => "{number(account.protein)}"
  }
}
