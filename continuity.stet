// Files continuity photos under scene, character and look.

pub module

import ./filer/clocks
import ./filer/schedule as schedules
import ./filer/timecode

pub type FrameRate = timecode.FrameRate
pub type ShootDay = timecode.ShootDay
pub type InvalidTimecode = timecode.InvalidTimecode

pub type Look = schedules.Look
pub type Window = schedules.Window
pub type Schedule = schedules.Schedule
pub type InvalidSchedule = schedules.InvalidSchedule

pub type Slate = clocks.Slate
pub type InvalidSlate = clocks.InvalidSlate
