import json
import ./helpers { job_of, list_of, rack_of, screen_at }
import ./rack { Rack }

fn entry_of(design: Str, mesh: Str) -> JobEntry {
  JobEntry { design, lines: [LineEntry { mesh: "110" }, LineEntry { ink: " sky  blue", mesh }] }
}

test "a job takes the rack's spellings, and its ink may be blank" {
  rack = rack_of([screen_at("A1", "Fox Run", ink: "Sky Blue")])
  mesh: Mesh = each(10, 600)
  expect entry_of(" FOX  run ", " {mesh} ").to_job(rack.screens)
    == job_of("Fox Run", [(none, 110), ("Sky Blue", mesh)])
}

test "a job needs a design, and each line a mesh from 10 to 600" {
  expect entry_of(each("", " \u{a0}"), "110").to_job([]) fails Refusal.no_design
  expect entry_of("Fox", each("", "9", "601", "1.5", "fine")).to_job([]) fails Refusal.bad_mesh(2)
}

test "a job with no lines is refused, and so is a design that's listed" {
  list = list_of([job_of("Fox Run", [("Red", 110)]), job_of("Owl", [("Red", 110)])])
  twin = job_of("FOX  RUN", [(none, 156)])
  expect list.adding(job_of("Elk", [])) fails Refusal.no_lines
  expect list.replacing("Owl", job_of("Owl", [])) fails Refusal.no_lines
  expect list.adding(twin) fails Refusal.listed_twice("Fox Run")
  expect list.replacing("Owl", twin) fails Refusal.listed_twice("Fox Run")
  expect list.replacing("Elk", twin) fails Refusal.no_such_job
}

test "an edited job keeps its place, under its own name or another" {
  (fox, owl) = (job_of("Fox", [("Red", 110)]), job_of("Owl", [("Red", 110)]))
  edited = job_of(each("Fox", "FOX", "Yak"), [(none, 156)])
  expect list_of([fox, owl]).replacing("Fox", edited).all == [edited, owl]
  expect list_of([fox, owl]).without("Fox").adding(edited).all == [owl, edited]
}

test "a saved list reads back, unless it has a design twice, a blank one or no lines" {
  var rack = Rack()
  rack.set_jobs(list_of([job_of("Fox", [("Red", 110)]), job_of("Owl", [(none, 156)])]))
  saved = json.encode(rack)
  expect json.decode<Rack>(saved) == rack
  expect json.try_decode<Rack>(saved.replace("Owl", "FOX")) is none
  expect json.try_decode<Rack>(`{"jobs":[{"design":"Fox","lines":[]}]}`) is none
  expect json.try_decode<Rack>(saved.replace("Owl", " ")) is none
}

test "any name that isn't blank can be listed" (design: Text, ink: Text) {
  entry = JobEntry { design: "x{design}", lines: [LineEntry { ink, mesh: "110" }] }
  expect JobList().adding(entry.to_job([])).lists(entry.design)
}
