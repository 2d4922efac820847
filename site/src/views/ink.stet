// An ink can have any name, so its swatch goes by the first word that's a color.
pub fn color_of(ink: Text?) -> Literal {
  for word in (ink else "").lower_ascii().split(' ') {
    if color_named(word) is some(color) { return color }
  }

  "#b9b2a4"
}

table color_named(word: Str) -> Literal? {
  "white"                        => "#ffffff"
  "cream" or "ivory"             => "#f3e5c0"
  "black"                        => "#1c1b1a"
  "gray" or "grey" or "charcoal" => "#7c7f84"
  "silver"                       => "#c3c8cf"
  "red" or "scarlet"             => "#d5302b"
  "maroon" or "burgundy"         => "#7b1e32"
  "coral"                        => "#f6806b"
  "pink"                         => "#f58fb8"
  "magenta"                      => "#d9248b"
  "orange"                       => "#f3801f"
  "gold"                         => "#dba520"
  "yellow"                       => "#f8dc2e"
  "lime"                         => "#9bd03a"
  "green" or "kelly"             => "#2f9a4d"
  "forest" or "olive"            => "#23593a"
  "teal" or "turquoise"          => "#14939a"
  "cyan"                         => "#17b4e6"
  "sky"                          => "#8cc8f0"
  "blue" or "royal"              => "#2556c7"
  "navy"                         => "#1d2d5c"
  "purple" or "violet"           => "#6c3ba6"
  "brown" or "tan"               => "#7a4e2d"
  else                           => none
}

expect color_of("Sky Blue") != color_of("PMS 286 blue")

pub view Swatch(ink: Text?) {
  <span class="swatch" style.background-color={color_of(ink)}></span>
}

pub view Ink(ink: Text?) {
  if ink is some(name) { <Swatch ink={ink}/> {name} }
}
