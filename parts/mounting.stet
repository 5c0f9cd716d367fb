// The bow offset, which is the bearing that the antenna really points at when the mark comes.

pub data BadOffset { offset: Int, last_bearing: Int }

BadOffset is Shown {
  fn text(self) -> Text {
    "the bow offset is {@offset}, and has to be from 0 to {@last_bearing}"
  }
}
