// What `check` answers if no order is open, and what happens when its answer is followed.
import server/scenarios { CommandResult, run_command }
import ../main { Folder, add_row, buy_from_bali, demo, readme_check, refusal, warning, with_books }

with scenarios

test "an order that can carry the claim exits with 0" {
  expected = """
    Yes: 1100.000 kg peeled can carry the ASC claim on 2026-07-01.
    Credit held: 1100.000 kg peeled
    """
  with_books(demo, () => {
    expect run_command("check books ASC peeled 1100 --on 2026-07-01")
      == CommandResult { stdout: expected + "\n" }
  })
}

test "an order that needs processing says how much" {
  expected = """
    Not yet: 1620.000 kg peeled can carry the ASC claim on 2026-07-01 after processing.
    Credit held: 1100.000 kg peeled
    Process: 1000.000 kg whole into 520.000 kg peeled
    """
  with_books(demo, () => {
    expect run_command("check books ASC peeled 1620 --on 2026-07-01")
      == CommandResult { exit_code: 1, stdout: expected + "\n" }
  })
}

test "an order that's short says what to buy, including the debt" {
  expected = """
    No: 65.000 kg headless can't carry the BAP claim on 2026-07-01.
    Credit held: 0.000 kg headless
    Missing: 65.000 kg headless
    Overdrawn: 500.000 kg whole
    Buy: 600.000 kg whole, or 390.000 kg headless
    """
  with_books(demo, () => {
    add_row("sales.csv", "S4,2026-07-01,BAP,whole,6000")
    expect run_command("check books BAP headless 65 --on 2026-07-01")
      == CommandResult { exit_code: 1, stdout: expected + "\n" + warning }
  })
}

test "a form that's also processed is bought for one gram more, and the others aren't" {
  expected = """
    No: 3000.000 kg peeled can't carry the BAP claim on 2026-07-01.
    Credit held: 0.000 kg peeled
    Process: 5500.000 kg whole into 2860.000 kg peeled
    Missing: 140.000 kg peeled
    Buy: 269.233 kg whole, or 175.000 kg headless, or 140.000 kg peeled
    """
  with_books(demo, () => {
    expect run_command(readme_check) == CommandResult { exit_code: 1, stdout: expected + "\n" }
  })
}

test "each form that's processed is bought for one gram more" {
  expected = """
    No: 3000.000 kg peeled can't carry the BAP claim on 2026-07-01.
    Credit held: 0.000 kg peeled
    Process: 650.000 kg headless into 520.000 kg peeled
    Process: 4500.000 kg whole into 2340.000 kg peeled
    Missing: 140.000 kg peeled
    Buy: 269.233 kg whole, or 175.002 kg headless, or 140.000 kg peeled
    """
  with_books(demo, () => {
    add_row("processing.csv", "P3,2026-06-30,whole,headless,1000,,BAP")
    expect run_command(readme_check) == CommandResult { exit_code: 1, stdout: expected + "\n" }
  })
}

test "following the README's answer lets its order be sold" {
  with_books(demo, () => {
    (_, some(choices)) =
      run_command(readme_check).stdout.cut_text("Buy: ") else panic("the order is short")
    (kg, _) = choices.cut(' ')
    buy_from_bali(kg)
    add_row("processing.csv", "P3,2026-07-01,whole,peeled,5500,,BAP")
    add_row("processing.csv", "P4,2026-07-01,whole,peeled,{kg},,BAP")

    expected = """
      Yes: 3000.000 kg peeled can carry the BAP claim on 2026-07-01.
      Credit held: 3000.000 kg peeled
      """
    expect run_command(readme_check) == CommandResult { stdout: expected + "\n" }

    add_row("sales.csv", "S4,2026-07-01,BAP,peeled,3000")
    balance = run_command("balance books --on 2026-07-01").stdout
    expect balance.starts_with("Credit in kg")
    expect not balance.contains("overdrawn") and not balance.contains("too little credit")
  })
}

test "a run that's entered with both of its answer's weights fills the order" {
  order = "check books ASC peeled 4000 --on 2026-07-01"
  expected = """
    Yes: 4000.000 kg peeled can carry the ASC claim on 2026-07-01.
    Credit held: 4000.000 kg peeled
    """
  with_books(demo, () => {
    expect run_command(order).stdout
      .ends_with("Process: 5576.924 kg whole into 2900.000 kg peeled\n")
    add_row("processing.csv", "P3,2026-07-01,whole,peeled,5576.924,2900.000,ASC")
    expect run_command(order) == CommandResult { stdout: expected + "\n" }
  })
}

test "an order is refused if it's backdated or malformed" {
  with_books(demo, () => {
    expect run_command("check books ASC whole 1 --on 2026-06-14")
      == refusal("the history runs to 2026-06-15, which is after 2026-06-14")
    expect run_command("check books MSC whole 1") == refusal("unknown scheme 'MSC'")
    expect run_command("check books ASC whole -1").exit_code == 2
  })
}

test "an order whose form has two sources is processed from both, and can be bought in either" {
  folder = Folder {
    schemes: demo.schemes,
    forms: [
      "headless,65,whole", "peeled,52,headless", "boiled,90,whole", "cooked,44,peeled;boiled",
    ],
    certificates: demo.certificates,
    deliveries: [
      "D1,2026-03-01,Ca Mau,2026-03-01,boiled,90",
      "D2,2026-03-02,Ca Mau,2026-03-01,peeled,52",
    ],
  }

  expected = """
    No: 110.000 kg cooked can't carry the ASC claim on 2026-06-01.
    Credit held: 0.000 kg cooked
    Process: 52.000 kg peeled into 44.000 kg cooked
    Process: 90.000 kg boiled into 44.000 kg cooked
    Missing: 22.000 kg cooked
    Buy: 50.000 kg whole, or 45.003 kg boiled, or 32.500 kg headless, or 26.002 kg peeled, or 22.000 kg cooked
    """
  with_books(folder, () => {
    expect run_command("check books ASC cooked 110 --on 2026-06-01")
      == CommandResult { exit_code: 1, stdout: expected + "\n" }
  })
}
