import ./model

fn name_in(form: Str, text: Str) -> Text? {
  parsed = parse(form) else panic("the form is valid")
  name = try parsed.find_name(text)
  text.bytes[name.start..name.end].utf8_lossy()
}

test "a form needs one name, no star after it, and something else" {
  bad = each("", "part-", `{Name}-`, `{na*me}`, `{name}`, `**{name}`, `a{name}*`, `{name}-{name}`)
  expect parse(bad) is none
  expect parse(each(`a{name}`, `{name}/`, `* {name}`, `*{name}}`, `{{name}`)) is not none
}

test "a name is between the last piece and what follows it" {
  expect name_in(`part-{name}-`, "hour=2/part-3-17") == "3"
  expect name_in(`{name}/`, "east/day/1") == "east"
  expect name_in(`closed={name}`, "at 9 closed=w=1") == "w=1"
  expect name_in(`*a**b*{name}.`, ".b.a.b7.") == "7"
}

test "pieces come in order, and don't overlap each other or the ending" {
  expect name_in(`a*b{name}`, "b1a2") is none
  expect name_in(`ab*ba{name}`, "aba1") is none
  expect name_in(`a-{name}-`, "a-1") is none
}

test "no later place is tried" {
  expect name_in(`w={name};`, each("w=;w=1;", "w=1 2;w=1;")) is none
  expect name_in(`part-{name}-`, "part-old/part-3-0") == "old/part"
}

test "a name is one word, and isn't trimmed" {
  expect name_in(`w={name}`, each("w=", "w= 1", "w=1 ", "w=1\t2", "w=1\r", "w=1\n")) is none
  expect name_in(`w={name}`, "w=é\u{a0}\u{b}") == "é\u{a0}\u{b}"
}

test "case matters, and there are no escapes" {
  expect name_in(`w={name}`, "W=1") is none
  expect name_in(`\*={name}`, `*=1 \x=2`) == "2"
}

// Every text that's at most `most` of these parts.
fn all_texts(parts: [Str], most: Int) -> List<Text> {
  if most == 0 { return [""] }
  [Text()] + all_texts(parts, most - 1).flat_map(text => parts.map(part => "{part}{text}"))
}

test "every short form picks the model's name out of every short text" {
  texts = all_texts(["a", "b", " "], 5)
  for form in all_texts(["a", "b", "*", `{name}`], 5) {
    parsed = parse(form)
    expect (parsed is not none) == model.is_form(form)
    valid = parsed else continue
    for text in texts {
      expect valid.find_name(text).map(name => (Int(name.start), Int(name.end)))
        == model.name_in(form, text).map(name => (name.at, name.at + name.text.size))
    }
  }
}
