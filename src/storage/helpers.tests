// What the tests of the design's file, its spares and its picture share.
import ../design { Design }
import ../samples { design_of }
import ./design_file { ChangedByOther, DesignFile }

pub fn straight(length: Int) -> Frozen<Design> { Frozen.of(design_of([:straight(length)])) }

pub fn try_saving(take file: DesignFile, length: Int) -> Bool {
  file.save(straight(length)) catch ChangedByOther(_) { return false }
  true
}

// A file with this NAME is written by way of a draft.
pub const long_name = "x".repeat(230)
