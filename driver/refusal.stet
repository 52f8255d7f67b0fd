// Why a fresh white reference is needed.
pub type WhiteNeed = missing | too_old | temperature_changed

// Why the driver gave no result, although the instrument answered.
pub type Refusal =
  | needs_white(WhiteNeed)
  | saturated
  | too_dim
  | too_bright
  | unsteady_light
  | not_dark
  | unsteady_temperature
  | root_too_dark
  | white_cannot_last
  | no_usable_pixels
  | unsteady_root
  | no_suitable_exposure

Refusal is Shown {
  fn text(self) -> LogLine {
    match self {
      :needs_white(:missing) => "there's no white reference yet"
      :needs_white(:too_old) => "the white reference is too old"
      :needs_white(:temperature_changed) => "the white reference was taken at another temperature"
      :saturated => "too many frames were saturated: turn the sample, or take a white reference"
      :too_dim => "there's too little light: check the white tile and the lamp"
      :too_bright => "there's too much light, even at the shortest exposure"
      :unsteady_light => "the light kept changing: hold the white tile still"
      :not_dark => "the sensor isn't dark: check the shutter, and let the instrument cool"
      :unsteady_temperature => "the temperature is changing too fast: let the instrument settle"
      :root_too_dark =>
        "almost no light came back: check the lamp, and that a root covers the window"
      :white_cannot_last =>
        "the white reference can't last for one root: use fewer frames, or allow a greater age"
      :no_usable_pixels =>
        "no pixel gave a number: check the sensor, and take a new white reference"
      :unsteady_root => "the root didn't read steadily: hold it still and try again"
      :no_suitable_exposure => "no exposure suits this light, so dim the lamp"
    }
  }
}
