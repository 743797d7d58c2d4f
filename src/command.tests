import ./samples { invisible_characters }

test "no invisible character lets one name pass for another" {
  for invisible in invisible_characters() {
    expect parse("host {invisible}") fails
    expect parse("join abc ann{invisible}") fails
  }
}
