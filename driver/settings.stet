import ./accumulator { FrameCount }

pub data Settings {
  frames: FrameCount = 16,  // How many frames go into each average.
  spare_frames: Size = 8,   // How many saturated frames an average may skip before it's refused.
}
