import ./call_number
import ./samples { Parts }

fn divider(last: Str, first: Str) -> Text {
  between(call_number.parse(last), call_number.parse(first)).written else panic("it isn't open")
}

test "a border stops as soon as it tells two books apart" {
  expect divider("910 B3", "J 599.63 M42") == "J"
  expect divider("J 910 B3", "REF 030 W6") == "REF"
  expect divider("J 599.63 M42", "J 612.8 K5") == "J 612"
  expect divider("J 599.5 M42", "J 599.638 K5") == "J 599.6"
  expect divider("599.63 K5", "599.63 M42 v.2") == "599.63 M"
  expect divider("599.63 M419", "599.63 M425 v.2") == "599.63 M42"
  expect divider("599.63 M42 v.2", "599.63 M42 v.10") == "599.63 M42 v.10"
  expect divider("599.63 M42", "599.63 M42 v.0") == "599.63 M42 v.0"
}

test "a border never ends in a zero, which would tell nothing apart" {
  expect divider("599 Z9", "599.0051 A1") == "599.005"
  expect divider("599 M4", "599 M4023") == "599 M402"
}

test "a least part is printed if something follows it" {
  expect divider("000 A", "000 A v.1") == "000 A v.1"
  expect divider("J 000 A", "J 000 A12") == "J 000 A1"
}

test "a printed border reads back as itself" (a: Parts, b: Parts) {
  if a.number() < b.number() {
    border = between(a.number(), b.number())
    expect parse((border.written else "").words().list()) == border
  }
}
