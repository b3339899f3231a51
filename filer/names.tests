test "an ordinary name is kept" {
  name = each("12A", "Dr. Zoë O'Neill", "Look 2 (wet)", "雨", "Later...")
  expect Name(name).text == name
}

expect Name("12/13").text == "12_13"
expect Name("/etc/passwd").text == "_etc_passwd"
expect Name(`..\up`).text == "_._up"
expect Name("..").text == "_."
expect Name(" .. ").text == "_."
expect Name(".").text == "_"
expect Name("").text == "_"
expect Name(" Anna ").text == "Anna"
expect Name("Day 2: \"wet\"?\nyes").text == "Day 2_ _wet___yes"
expect Name("\u{a0}Anna\u{3000}").text == "Anna"

test "each character that a disk may refuse is replaced" {
  char = each(`/ \ : * ? " < > |`.words().list())
  expect Name("a{char}b").text == "a_b"
}

test "any text makes one visible name" (raw: Text) {
  name = Name(raw).text
  expect name != "" and not name.starts_with(".") and not name.has('/') and not name.has(0)
}
