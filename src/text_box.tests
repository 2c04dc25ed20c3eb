import ./screens { Desk, export_key }

test "a closure that's pasted below a note, after a word processor's line break, closes the water" {
  var desk = Desk(["Klickitat River is open to dip nets on June 14"], (80, 40))
  _ = desk.paste(
    "Zone 6 is closed on June 14\nNote: The run is low.\x0bKlickitat River is closed on June 14"
  )
  preview = desk.press(export_key)
  expect preview.contains("2. Klickitat River is closed") and not preview.contains("Open to")
}
