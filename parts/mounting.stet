// The bow offset, which is the bearing that the antenna really points at when the mark comes. The
// antenna and the picture count their bearings from the mark, so the offset can change without
// disturbing either. Only the bearings that a caller gives or gets are from the bow.
import ../config { Divisions }

pub data BadOffset { offset: Int, last_bearing: Int }

BadOffset is Shown {
  fn text(self) -> Text {
    "the bow offset is {@offset}, and has to be from 0 to {@last_bearing}"
  }
}

// Turns a bearing from the mark into one from the bow.
pub fn from_bow(bearing: Size, offset: Size, bearings: Divisions) -> Size {
  require bearing < bearings, offset < bearings
  claim result < bearings

  if bearing + offset < bearings { bearing + offset } else { bearing + offset - bearings }
}

// Turns a bearing from the bow into one from the mark.
pub fn from_mark(bearing: Size, offset: Size, bearings: Divisions) -> Size {
  require bearing < bearings, offset < bearings
  claim result < bearings

  if bearing >= offset { bearing - offset } else { bearing - offset + bearings }
}
