// The lemmas about reading entries in order: a call-off undoes its change, and an entry has no say
// in the days before its start.
part of agreement

// A change and its call-off leave the changes in effect as they were.
pub proof fn call_off_restores(
  studio: Studio,
  enrollment: Enrollment,
  changes: [Change],
  change: Change,
  call_off: Change,
) {
  spec before = starting_before(changes, change.from)
  spec asked = with_entry(studio, enrollment, changes, change)

  require are_in_order(changes), every one in changes { one.from != change.from }
  require calls_off(studio, enrollment, before, change, call_off)

  claim with_entry(studio, enrollment, asked, call_off) == changes

  spec added = starting_with(studio, enrollment, changes, change)
  parts_are_found_again(before, added, starting_after(changes, change.from), change.from)

  // The call-off wipes all that the change set.
  prove added.filter_map(one => left_by(call_off, one)).size == 0

  // It sets nothing itself, since it gives each term the value that it has just before.
  prove set_by(studio, enrollment, before, call_off) is none
  prove starting_with(studio, enrollment, asked, call_off).size == 0
  parts_make_the_whole(changes, change.from)
}

// The call-off splits the list at the same places where its change joined it.
proof fn parts_are_found_again(before: [Change], alongside: [Change], after: [Change], day: Date) {
  require every one in before { one.from < day }
  require every one in alongside { one.from == day }
  require every one in after { day < one.from }
  claim starting_before(before + alongside + after, day) == before
  claim (before + alongside + after).filter(one => one.from == day) == alongside
  claim starting_after(before + alongside + after, day) == after

  filter_all(before, one => one.from < day)
  filter_none(alongside, one => one.from < day)
  filter_none(after, one => one.from < day)
  filter_none(before, one => one.from == day)
  filter_all(alongside, one => one.from == day)
  filter_none(after, one => one.from == day)
  filter_none(before, one => day < one.from)
  filter_none(alongside, one => day < one.from)
  filter_all(after, one => day < one.from)
}

// With nothing left between them, the outer parts join up to the list that was split.
proof fn parts_make_the_whole(changes: [Change], day: Date) {
  require are_in_order(changes), every one in changes { one.from != day }
  claim starting_before(changes, day) + starting_after(changes, day) == changes

  if changes.last() is some(last) and day < last.from {
    parts_make_the_whole(changes[..changes.size - 1], day)
  }
}

// Once two lists of entries have the same effect, adding the same entries to both keeps it so.
pub proof fn later_entries_build_alike(
  studio: Studio,
  enrollment: Enrollment,
  one: [Change],
  other: [Change],
  later: [Change],
) {
  require effective_changes(studio, enrollment, one) == effective_changes(studio, enrollment, other)
  claim effective_changes(studio, enrollment, one + later)
    == effective_changes(studio, enrollment, other + later)

  if later.size > 0 {
    spec earlier = later[..later.size - 1]
    later_entries_build_alike(studio, enrollment, one, other, earlier)
  }
}

// What's in effect by a day comes only from the entries that start by then.
proof fn later_starts_have_no_say(
  studio: Studio,
  enrollment: Enrollment,
  listed: [Change],
  day: Date,
) {
  claim started_by(effective_changes(studio, enrollment, listed), day)
    == effective_changes(studio, enrollment, started_by(listed, day))

  if listed.last() is some(latest) {
    spec earlier = listed[..listed.size - 1]
    later_starts_have_no_say(studio, enrollment, earlier, day)
    entry_keeps_to_its_start(
      studio,
      enrollment,
      effective_changes(studio, enrollment, earlier),
      latest,
      day,
    )
  }
}

// This is the lemma above for one entry, which alters nothing before its start and reads nothing
// after it.
proof fn entry_keeps_to_its_start(
  studio: Studio,
  enrollment: Enrollment,
  changes: [Change],
  entry: Change,
  day: Date,
) {
  spec started = started_by(changes, day)

  claim started_by(with_entry(studio, enrollment, changes, entry), day)
    == if entry.from <= day { with_entry(studio, enrollment, started, entry) } else { started }

  spec before = starting_before(changes, entry.from)
  spec alongside = starting_with(studio, enrollment, changes, entry)
  spec after = starting_after(changes, entry.from)
  filter_join(before + alongside, after, change => change.from <= day)
  filter_join(before, alongside, change => change.from <= day)
  if entry.from <= day {
    narrower_filter_wins(changes, change => change.from <= day, change => change.from < entry.from)
    narrower_filter_wins(changes, change => change.from <= day, change => change.from == entry.from)
    filters_commute(changes, change => change.from <= day, change => entry.from < change.from)
    filter_all(before, change => change.from <= day)
    filter_all(alongside, change => change.from <= day)
  } else {
    narrower_filter_wins(changes, change => change.from < entry.from, change => change.from <= day)
    filter_none(alongside, change => change.from <= day)  // The entry's start is too late.
    filter_none(after, change => change.from <= day)
  }
}

// A filter makes no difference if a narrower one follows it.
proof fn narrower_filter_wins(
  changes: [Change],
  wide: fn(Change) -> Bool,
  narrow: fn(Change) -> Bool,
) {
  require every change in changes { wide(change) or not narrow(change) }
  claim changes.filter(wide).filter(narrow) == changes.filter(narrow)
}

proof fn filters_commute(changes: [Change], one: fn(Change) -> Bool, other: fn(Change) -> Bool) {
  claim changes.filter(one).filter(other) == changes.filter(other).filter(one)
}
