// The sectors that the antenna turns through without firing.

// It runs clockwise, with both ends included, so it crosses the bow if `last` is less than `first`.
pub data Sector { first: Int, last: Int }

pub const max_sectors = 8

pub type BadSectors = too_many(count: Size) | outside_picture(Sector)

BadSectors is Shown {
  fn text(self) -> Text {
    match self {
      :too_many(count) => "there are {count} quiet sectors, and the most is {max_sectors}"
      :outside_picture(sector) =>
        "the quiet sector {sector.first} to {sector.last} has a bearing outside the picture"
    }
  }
}

pub fn check(sectors: [Sector], bearings: Size) fails BadSectors {
  if sectors.size > max_sectors { fail :too_many(sectors.size) }
  for sector in sectors {
    if not (0 <= sector.first < bearings and 0 <= sector.last < bearings) {
      fail :outside_picture(sector)
    }
  }
}

pub fn Sector.has(self, bearing: Int) -> Bool {
  if @first <= @last { @first <= bearing <= @last } else { bearing >= @first or bearing <= @last }
}
