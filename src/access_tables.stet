// The tables, and whose rows each has. This is a part of access.stet so that the lines that say so
// can stay private, which keeps every other module from reaching a whole table.
part of access

pub type Managers {}

Managers is tables.OfMember {
  name = "manager"
  member_column = "id"
}

pub type Facilities {}

Facilities is tables.OfMember {
  name = "facility"
  member_column = "manager_id"
}

pub Facilities is row_ids.Table {
  Key = Int
  fn column() -> row_ids.Column { Facilities.whole().ids_in("id") }
}

pub type Openings {}

Openings is tables.OfParent {
  Parent = Facilities
  name = "opening"
  parent_column = "facility_id"
}

pub Openings is row_ids.Table {
  Key = Int
  fn column() -> row_ids.Column { Openings.whole(Facilities.whole()).ids_in("id") }
}

pub type Units {}

Units is tables.OfParent {
  Parent = Facilities
  name = "unit"
  parent_column = "facility_id"
}

pub Units is row_ids.Table {
  Key = Int
  fn column() -> row_ids.Column { Units.whole(Facilities.whole()).ids_in("id") }
}

// A row for each opening on the way to each unit.
pub type WaySteps {}

WaySteps is tables.OfParent {
  Parent = Facilities
  name = "way_step"
  parent_column = "facility_id"
}

pub type Holds {}

Holds is tables.OfParent {
  Parent = Facilities
  name = "hold"
  parent_column = "facility_id"
}

pub Holds is row_ids.Table {
  Key = Int
  fn column() -> row_ids.Column { Holds.whole(Facilities.whole()).ids_in("id") }
}
