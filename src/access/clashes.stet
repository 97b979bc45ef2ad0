// When a trip's adults are due on other trips too, and on which. A leader learns nothing more of a
// trip that they don't lead.
part of access

data DutyElsewhere is Row {
  trip_id: TripId,
  adult_id: AccountId,
  starts_at: Moment,
  ends_at: Moment,
}

// The duties that can clash with this trip's, which are those of every other trip that isn't
// canceled.
//
// For speed alone, each query below skips those of other adults, or outside the times that it asks
// about. Doing that here would read the trip's own duties twice, and slow the largest schools.
fn OwnTrip.duties_elsewhere(self) -> sql.Rows<DutyElsewhere> {
  """
    select duty.trip_id, adult_id, starts_at, ends_at
    from {live_duties()} join {Slots.rows()} on slot.id = duty.slot_id
    where duty.trip_id <> {@id}
    """
}

// The times of this trip's own duties that clash. Each duty is later compared with every row, so
// one that clashes is given whole, and not once for each clash. Any other of the adult's that it
// overlaps is double-booked anyway.
pub fn OwnTrip.clashing_times(self) -> sql.Rows<ClashingTime> {
  """
    with here as (
      select adult_id, array_agg(tstzrange(starts_at, ends_at)) as shifts
      from {@duties()} join {@slots()} on slot.id = duty.slot_id
      group by adult_id),
    elsewhere as materialized (
      select adult_id, range_agg(tstzrange(starts_at, ends_at)) as times
      from {@duties_elsewhere()} other
      where adult_id in (select adult_id from here)
        and ends_at > (select min(own.starts_at) from {@slots()} own)
        and starts_at < (select max(own.ends_at) from {@slots()} own)
      group by adult_id),
    paired as materialized (select adult_id, shifts, times from here join elsewhere using (adult_id)),
    clashing as (
      select adult_id, range_agg(shift) as spans from paired, unnest(shifts) shift
      where shift && times group by adult_id)
    select adult_id, lower(span) as starts_at, upper(span) as ends_at from clashing, unnest(spans) span
    """
}

// Which other trips each of these slots clashes with. An adult's times on each trip are merged
// first, so a duty is compared once with a trip, and not with all its slots.
pub fn OwnTrip.clashing_trips(self, slot_ids: [SlotId]) -> sql.Rows<ClashingTrips> {
  """
    with here as materialized (
      select slot_id, adult_id, starts_at, ends_at
      from {@duties()} join {@slots()} on slot.id = duty.slot_id
      where slot.id = any({slot_ids})),
    elsewhere as materialized (
      select adult_id, trip_id, min(starts_at) as first_start, max(ends_at) as last_end,
        range_agg(tstzrange(starts_at, ends_at)) as times
      from {@duties_elsewhere()} other
      where adult_id in (select adult_id from here)
        and ends_at > (select min(here.starts_at) from here)
        and starts_at < (select max(here.ends_at) from here)
      group by adult_id, trip_id)
    select slot_id, array_agg(distinct trip_id order by trip_id) as trip_ids
    from here join elsewhere using (adult_id)
    where first_start < ends_at and starts_at < last_end and times && tstzrange(starts_at, ends_at)
    group by slot_id
    """
}
