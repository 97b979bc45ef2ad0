// Where a trip's adults are due on other trips too. This is all that a leader learns of the trips
// that they don't lead.
part of access

// The times of this trip's duties during which the adult is due on another trip too. It doesn't say
// which, or what they do there. Each duty is compared with every row, so one that clashes is given
// whole, and not once for each clash. Any other of the adult's that it overlaps is double-booked
// anyway.
pub fn OwnTrip.other_duties(self) -> sql.Rows<OtherDuty> {
  """
    with here as (
      select adult_id, array_agg(tstzrange(starts_at, ends_at)) as shifts
      from {@duties()} join {@slots()} on slot.id = duty.slot_id
      group by adult_id),
    elsewhere as materialized (
      select adult_id, range_agg(tstzrange(starts_at, ends_at)) as times
      from {live_duties()} join {Slots.rows()} on slot.id = duty.slot_id
      where duty.trip_id <> {@id}
        and duty.adult_id in (select adult_id from here)
        and slot.ends_at > (select min(own.starts_at) from {@slots()} own)
        and slot.starts_at < (select max(own.ends_at) from {@slots()} own)
      group by adult_id),
    paired as materialized (select adult_id, shifts, times from here join elsewhere using (adult_id)),
    clashing as (
      select adult_id, range_agg(shift) as spans from paired, unnest(shifts) shift
      where shift && times group by adult_id)
    select adult_id, lower(span) as starts_at, upper(span) as ends_at from clashing, unnest(spans) span
    """
}

// Which other trips these slots clash with. It gives nothing of them but their ids. An adult's
// times on each trip are merged first, so a duty is compared once with a trip, and not with all its
// slots.
pub fn OwnTrip.clashes(self, slot_ids: [SlotId]) -> sql.Rows<Clash> {
  """
    with here as materialized (
      select slot_id, adult_id, starts_at, ends_at
      from {@duties()} join {@slots()} on slot.id = duty.slot_id
      where slot.id = any({slot_ids})),
    elsewhere as materialized (
      select adult_id, duty.trip_id, min(starts_at) as first_start, max(ends_at) as last_end,
        range_agg(tstzrange(starts_at, ends_at)) as times
      from {live_duties()} join {Slots.rows()} on slot.id = duty.slot_id
      where duty.trip_id <> {@id}
        and duty.adult_id in (select adult_id from here)
        and slot.ends_at > (select min(here.starts_at) from here)
        and slot.starts_at < (select max(here.ends_at) from here)
      group by adult_id, duty.trip_id)
    select slot_id, array_agg(distinct trip_id order by trip_id) as trip_ids
    from here join elsewhere using (adult_id)
    where first_start < ends_at and starts_at < last_end and times && tstzrange(starts_at, ends_at)
    group by slot_id
    """
}
