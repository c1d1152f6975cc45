// The final account: the baker's verdict, a line for each morning, and the records.
import fields
import extra/data_table
import ../art/people { Pim, Villager }
import ../art/places { Countryside, Landmark, Sky }
import ../art/things { At, Buns, Thing }
import ../book
import ../rules/account { Account }
import ../rules/mornings { mornings_per_round }
import ../words/phrases { clock }
import ./morning_tally { Loans }
import ./record_list { RecordList }

pub view AccountPage() {
  live account = Account.of(book.strips)

  <article>
    <h2>"The Final Account"</h2>
    if book.sent is some(errand) {
      <div class="finale sky-fair">
        <p>{judgment(@account, errand.cards.size, book.round.answer.cards.size)}</p>
        <ButterTable account={@account}/>
      </div>
      <dl class="totals">
        <div>
          <dt>"Mornings with butter"</dt><dd>"{@account.buttered()} of {mornings_per_round}"</dd>
        </div>
        <div><dt>"Absurdities"</dt><dd>{@account.absurdities()}</dd></div>
        <div><dt>"Unreturned loans"</dt><dd>{@account.loans()}</dd></div>
        <div><dt>"Cards"</dt><dd>{errand.cards.size}</dd></div>
      </dl>
      <Ledger account={@account}/>
    } else {
      <p>"The baker will draw up the account once you’ve sent Pim out."</p>
    }
    <RecordList/>
  </article>
}

fn judgment(account: Account, card_count: Int, par: Int) -> Text {
  if account.is_flawless() {
    if card_count < par {
      return "“Flawless, and shorter than my own {par} cards. The bakery is yours.”"
    }

    return "“Ten mornings of butter, and no nonsense! Now, can you do it in under {par} cards?”"
  }

  match account.buttered() {
    0 => "“Ten mornings of dry bread. I don’t blame the boy.”"
    1..=4 => "“Some butter is better than none, I suppose.”"
    5..=9 => "“We’re getting somewhere. But I bake every day.”"
    else => "“Butter every day! If only the neighbors would stop laughing.”"
  }
}

// Each morning has a dish, which is empty if no butter came.
view ButterTable(account: Account) {
  <svg class="ink" viewBox="-335 -170 680 192" aria-hidden="true">
    <At x={330} y={35}><Sky weather={:fair}/></At>
    <Countryside/>
    <At x={-275} y={-12}><Landmark place={:bakery}/></At>
    <path class="wood" d="M-152-42h364v8h-364zM-140-34h8v42h-8zM192-34h8v42h-8z"/>
    for entry in account.entries key entry.morning {
      <At x={Int(entry.morning) * 35 - 128} y={-42}>
        if entry.delivery_time is none {
          <path class="white" d="M-16-4h32l-4 4h-24z"/>
        } else {
          <Thing kind={:butter}/>
        }
      </At>
    }
    <At x={-190} y={8}>
      <Pim pose={if account.is_flawless() { :cheering } else { :shrugging }}/>
    </At>
    <At x={288} y={8}>
      if account.is_flawless() {
        <Villager person={:baker} pose={:offering}/>
        <At x={-50} y={-64}><Buns/></At>
      } else {
        <Villager person={:baker} mood={if account.buttered() < 5 { :cross } else { :blank }}/>
      }
    </At>
  </svg>
}

// The cells are drawn from the account itself, so a row only has to say which morning it is.
data Row { morning: Int }
Row is fields.Fields

fn column(field: Str, label: Str) -> data_table.Column {
  data_table.Column { field, label, sortable: false, has_data: false }
}

view Ledger(account: Account) {
  live columns = [
    column("title", "Morning"),
    column("butter", "Butter"),
    column("absurdities", "Absurdities"),
    column("owed", "Still owed"),
  ]
  live rows = account.entries.map(entry => Row { morning: entry.morning })
  live table = data_table.table(@rows, row => "{row.morning}", @columns)

  <data_table.Table table={@table} label="The ten mornings" class="ledger">
    view cell(row, field) {
      entry = account.entries[row.morning]
      match field {
        "title" => <button class="link" on.click={book.jump_to(:morning(row.morning))}>
          "{row.morning + 1}. {book.round.mornings[row.morning].title}"
        </button>
        "butter" => <span class="butter-time">{entry.delivery_time.map(clock) else "None"}</span>
        "absurdities" => <span class="absurdities">{entry.absurdities}</span>
        else => <Loans loans={entry.owed} goods={book.strips[row.morning].goods}/>
      }
    }
  </data_table.Table>
}
