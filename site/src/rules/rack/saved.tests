import ../helpers { busy_rack, used_rack }

test "a rack reads back as it was saved, with all that it remembers" (seed: u64) {
  rack = used_rack(seed, 3, 30)
  expect json.decode<Rack>(json.encode(rack)) == rack
}

test "a rack with jobs and marks reads back as it was saved" (seed: u64) {
  rack = busy_rack(seed)
  expect json.decode<Rack>(json.encode(rack)) == rack
}

test "a saved rack is refused for a shared id or slot, or a mark on a held, torn or clean screen" {
  saved = `{"screens":[{"id":1,"slot":"A01","mesh":156,"design":"Fox","is_marked":true},`
    + `{"id":2,"slot":"A02","mesh":156}],"holds":{"Owl":""}}`
  expect json.try_decode<Rack>(saved) is not none
  (sound, spoiled) = each(
    (`"id":2`, `"id":1`),
    ("A02", "A01"),
    ("Owl", "Fox"),
    (`"design":"Fox"`, `"design":"Fox","condition":"torn"`),
    (`"design":"Fox",`, ""),
  )

  expect json.try_decode<Rack>(saved.replace(sound, spoiled)) is none
}
