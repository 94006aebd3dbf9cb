import overlay { Overlay, ascending }

test "settings only change when the edits are applied" {
  var settings = Map<Text, Int>.of_pairs([("volume", 5), ("zoom", 100)])
  var edits = Overlay<Text, Int>.new(ascending, id: 1)  // Give each new overlay another id.
  edits.put("volume", 7)
  edits.delete("zoom")

  // Preview a louder volume, and then take it back.
  before_preview = edits.savepoint()
  edits.put("volume", 11)
  expect edits.get("volume", key => settings.get(key)) == 11
  edits.rollback(before_preview)
  edits.release(before_preview)

  expect edits.get("volume", key => settings.get(key)) == 7
  expect settings.get("volume") == 5

  for change in edits.commit() {
    match change {
      :put(key, value) => settings[key] = value
      :delete(key) => _ = settings.swap_remove(key)
      :delete_range(_) => panic("this dialog deletes no ranges")
    }
  }

  expect settings.get("volume") == 7 and not settings.has("zoom")
}
