test "an amount is read to the cent" {
  expect parse_amount("0") == 0
  expect parse_amount("12.5") == 12.50
  expect parse_amount("0.01") == 0.01
  expect parse_amount("1000000000000.00") == 1_000_000_000_000
}

test "an amount that could be misread is rejected" {
  word = each("-1", "+1", "1e3", "1.000", "1,000", ".5", "1.", "1.2.3", "1000000000000.01", "x")
  expect parse_amount(word) fails :bad_amount
  expect parse_amount("9".repeat(40)) fails :bad_amount
}

test "an amount reads back as it's printed" (amount: Amount) {
  expect parse_amount("{amount}") == amount
}

test "a malformed request is told what's wrong" {
  expect parse("") fails :unknown_command
  expect parse([0xff]) fails :unknown_command
  expect parse("policies acme") fails :unknown_command
  expect parse("POLICIES") fails :usage("POLICIES tower")
  expect parse("GROUP storm") fails :usage("GROUP incident claim...")
  expect parse("AUTH again") fails :usage(_)
  expect parse("COMMIT now") fails :usage("COMMIT")
  expect parse("ADD fire 2026-01-01 5 -") fails :bad_name
  expect parse("FETCH {each("0", "1001", "all")}") fails :bad_count(1_000)
  expect parse("POLICIES -acme") fails :bad_name
  expect parse("POLICIES {"a".repeat(65)}") fails :bad_name
  expect parse("LOAD acme 2026-01-01 alpha 0 1") fails :usage(_)
  expect parse("LOAD acme 2026-02-30 alpha 0 1 1") fails :bad_date
}

fn load_line(layers: Int) -> Text {
  "LOAD acme 2026-01-01 {List.filled_by(layers, i => "insurer{i} 0 1 1").join(" ")}"
}

test "a tower has 1 to 16 layers, whose insurers can be told apart" {
  expect parse(load_line(each(1, 16))) is :load(_, _)
  expect parse(load_line(each(0, 17))) fails :bad_stack
  expect parse("LOAD acme 2026-01-01 alpha 0 1 1 alpha 0 2 2") fails :bad_stack
  expect parse("LOAD acme 2026-01-01 customer 0 1 1") fails :bad_stack
}

test "a refund is a payment with a minus sign, which can't be typed" {
  expect parse("PAY p fire alpha 2026-01-01 5") is :draft(:pay(entry)) and entry.amount == 5
  expect parse("REFUND p fire alpha 2026-01-01 5") is :draft(:pay(refund)) and refund.amount == -5
  expect parse("{each("PAY", "REFUND")} p fire alpha 2026-01-01 -5") fails :bad_amount
  expect parse("PAY p fire alpha 2026-01-01") fails :usage(
    "PAY reference claim insurer date amount"
  )
}

test "an amendment is written as a layer of LOAD is" {
  expect parse("AMEND alpha 1 2.5 3") is :draft(:amend(policy))
    and policy == Policy { insurer: "alpha", deductible: 1, incident_limit: 2.50, year_limit: 3 }
  expect parse(each("AMEND alpha 1 2", "AMEND alpha 1 2 3 beta 1 2 3")) fails :usage(
    "AMEND insurer deductible incident-limit year-limit"
  )
  expect parse("AMEND alpha 1.000 2 3") fails :bad_amount
  expect parse("AMEND -alpha 1 2 3") fails :bad_name
}
