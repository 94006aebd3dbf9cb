// A ledger tries out a day's transfers, and applies only the batches that went through in full.

import overlay { Cursor, KeyRange, Overlay, ascending }
import sorted { SortedMap }
import ./sorted_map { apply, scan }

type Balances = SortedMap<Text, Int>
type Trial = Overlay<Text, Int>

data Transfer { payer: Text, payee: Text, dollars: Int }
data Overdrawn { account: Text }

// Paying into an account that doesn't exist opens it.
fn add(edit trial: Trial, balances: Balances, account: Text, dollars: Int) {
  balance = (trial.get(account, name => balances.get(name)) else 0) + dollars
  if balance < 0 { fail Overdrawn { account } }
  trial.put(account, balance)
}

// Makes all of the transfers, or none of them.
fn run_batch(edit trial: Trial, balances: Balances, batch: [Transfer]) {
  start = trial.savepoint()
  {
    for transfer in batch {
      add(edit trial, balances, transfer.payer, -transfer.dollars)
      add(edit trial, balances, transfer.payee, transfer.dollars)
    }
  } catch Overdrawn(overdrawn) {
    Console.print("A batch is rolled back, since it would overdraw {overdrawn.account}")
    trial.rollback(start)
  }

  trial.release(start)
}

fn close_empty_accounts(edit trial: Trial, balances: Balances) {
  var cursor = Cursor<Text, Int>.new()
  while cursor.next(trial, range => scan(balances, range)) is some((account, balance)) {
    if balance == 0 { trial.delete(account) }
  }
}

fn main() {
  var balances = Balances.new()
  for (account, dollars) in [
    ("2025/fees", 3),
    ("2025/rent", 9),
    ("Ann", 50),
    ("Bo", 20),
    ("Di", 5),
  ] {
    _ = balances.put(account, dollars)
  }

  var trial = Trial.new(ascending)
  run_batch(edit trial, balances, [Transfer { payer: "Bo", payee: "Cy", dollars: 20 }])
  run_batch(edit trial, balances, [
    Transfer { payer: "Ann", payee: "Di", dollars: 10 },
    Transfer { payer: "Di", payee: "Ed", dollars: 99 },
  ])

  close_empty_accounts(edit trial, balances)

  // A closed year.
  trial.delete_range(KeyRange { start: :including("2025/"), end: :excluding("2026/") })
  Console.print("On trial:      {trial.entries(range => scan(balances, range))}")
  Console.print("Before commit: {balances.pairs().list()}")

  apply(edit balances, trial.commit())
  Console.print("After commit:  {balances.pairs().list()}")
}
