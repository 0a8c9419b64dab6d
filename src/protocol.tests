import unicode

test "a new speaker or use that looks like a plain one is either refused or the same one" {
  for code in 0..=0xe0fff {
    hidden = Char.of(u32(code)) else continue
    if not (unicode.is_default_ignorable(hidden) or hidden.is_space()) { continue }

    typed = json.encode(["Mere{hidden}"])
    labels = json.decode_strict<Labels>(typed) catch _ { continue }
    expect names.keys(labels) == ["mere"]
  }

  expect names.keys(json.decode_strict<Labels>(`["Hēmi O’Regan", "Ka'ai-Mahuta "]`))
    == ["hēmi o’regan", "ka'ai-mahuta"]
}
