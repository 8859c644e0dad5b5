// Finds the latest point at which an e-reader can shut down and still have the power to save.

pub module

import ./study

pub type Study = study.Study
pub type Cell = study.Cell
pub type CurvePoint = study.CurvePoint
pub type Derating = study.Derating
pub type Reader = study.Reader
pub type Pulse = study.Pulse
pub type Download = study.Download
pub type Case = study.Case
pub type Invalid = study.Invalid
pub type CellFault = study.CellFault
pub type ReaderFault = study.ReaderFault
pub type CaseFault = study.CaseFault
