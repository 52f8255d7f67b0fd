// Why the driver gave no result, although the instrument answered.
pub type Refusal = | saturated

Refusal is Shown {
  fn text(self) -> LogLine {
    match self {
      :saturated => "too many frames were saturated: turn the sample, or take a white reference"
    }
  }
}
