fn is_named(body: Str, name: Str = "Northern Sky Leasing", short_name: Str = "Tern") -> Bool {
  not named_in(Wording { title: "Engines", body }, [Firm { name, short_name }]).is_empty()
}

test "either name is found, whatever its case, accents and punctuation" {
  expect is_named(each("Tern asked.", "At TERN's request", "(térn)", "by northern\n  sky-leasing"))
  expect is_named("これは日本航空の質問です", short_name: "日本航空")
  expect named_in(Wording { title: "For Tern", body: "None." }, [
    Firm { name: "T", short_name: "Tern" },
  ]) == ["Tern"]
}

test "part of a word, or of a name, isn't a name" {
  expect not is_named(each("An external repair", "Ternary", "Stored in the northern hangar"))
  expect not is_named("Any text - at all", short_name: "-")
}
