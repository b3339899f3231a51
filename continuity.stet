// Files continuity photos under scene, character and look.

pub module

import ./filer/timecode

pub type FrameRate = timecode.FrameRate
pub type ShootDay = timecode.ShootDay
pub type InvalidTimecode = timecode.InvalidTimecode
