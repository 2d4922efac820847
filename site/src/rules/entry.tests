import ./helpers { rack_of, screen_at }

const rack = rack_of([screen_at("A1", "Café Fox", ink: "Navy")])

test "a name takes the spelling that's already in the rack" {
  screen = tidied(screen_at("A2", "  CAFÉ  fox ", ink: "navy"), rack.screens)
  expect screen.design == "Café Fox" and screen.ink == "Navy"
}

test "the only screen with a name can respell it" {
  expect tidied(Screen { ..rack.screens[0], design: "CAFÉ FOX" }, rack.screens).design == "CAFÉ FOX"
}

test "a blank design makes a clean screen" {
  screen = tidied(screen_at("A2", "  ", ink: "Navy"), rack.screens)
  expect screen.design is none and screen.ink is none
}

test "any kind of space inside a name is just a space" {
  space = each("\u{a0}", " \u{a0}", "\t", "\n", "\u{202f}", "\u{3000}")
  screen = tidied(screen_at("A2", "Café{space}Fox", ink: "Sky{space}Blue"), rack.screens)
  expect screen.design == "Café Fox" and screen.ink == "Sky Blue"
}
