// Reads a circle that an earlier build saved, which kept at most one held gathering. The store has
// to find this in the circle's own module, so it can't go in older_data.stet.
part of circle

pub Circle is store.Row {
  version = 2

  fn upgrade(take old: CircleV1) -> Circle {
    CircleV1 { profile, leader_id, members, rotation, dates, held } = take old
    Circle {
      profile,
      leader_id,
      members,
      rotation,
      dates,
      held: if held is some(it) { [it] } else { [] },
    }
  }
}

data CircleV1 {
  profile: Profile,
  leader_id: Text,
  members: List<Text>,
  rotation: Rotation,
  dates: List<Date> = [],
  held: Held? = none,
}

pub CircleV1 is store.Row
