import ./helpers { job_of, list_of, rack_of, screen_at }

const day = Date { year: 2027, month: 1, day: 8 }

test "sheets are numbered on, and the last ten are kept" {
  var book = Book { rack: rack_of(List.filled_by(12, i => screen_at("A{i + 1}", "Fox"))) }
  for id in 1..=12 {
    book.rack.set_mark(id, true)
    book = book.reclaimed(day)
    expect book.sheets[0].broken.has("Fox") == (id == 1)
  }

  expect book.sheets.map(sheet => sheet.number) == [12, 11, 10, 9, 8, 7, 6, 5, 4, 3]
}

test "undoing a reclaim after a reload brings back the sheet that it pushed out" {
  var book = Book { rack: rack_of(List.filled_by(12, i => screen_at("A{i + 1}", "Fox"))) }
  for id in 1..=12 {
    book.rack.set_mark(id, true)
    reloaded = json.decode<Book>(json.encode(book.reclaimed(day)))
    undone = reloaded.before_reclaim() else panic("there's no reclaim to undo")
    expect undone.sheets.map(sheet => sheet.number) == book.sheets.map(sheet => sheet.number)
    expect undone == Book { rack: book.rack, sheets: book.sheets }
    book = reloaded
  }
}

test "a switch keeps the jobs, and takes their designs' marks off the new rack" {
  var book = Book { rack: Rack() }
  var backup = rack_of([screen_at("A1", "Fox"), screen_at("A2", "Owl")])
  book.rack.set_jobs(list_of([job_of("fox", [("Red", 110)])]))
  backup.mark_all([1, 2])
  switched = book.switched(backup, "a backup").rack
  expect switched.jobs == book.rack.jobs and switched.marked().map(screen => screen.id) == [2]
}
