import ./accumulator { FrameCount }

// A difference between two temperatures, in thousandths of a degree.
pub type Drift = Int where it >= 0
pub type TableSize = Int where it >= 1

pub data Settings {
  frames: FrameCount = 16,        // How many frames go into each average.
  spare_frames: Size = 8,         // How many saturated frames an average may skip.
  dark_readings: TableSize = 16,  // How many the table keeps.
  max_dark_drift: Drift = 250,    // How far in temperature a dark reading may be from its use.
  max_white_age: Duration = 10m,
  max_white_drift: Drift = 2000,  // How far in temperature a white reference may be from its use.
  idle_limit: Duration = 1500ms,  // How long the lamp stays on for a scan's next spot.
}
