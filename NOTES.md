# Notes

## Open questions about the spec
None.

## What must always hold
1. I'm never told to pour from a bottle that's past its keeping time, or on my board, from one that will
   be by the time I'm expected.
2. Whatever a restaurant has tasted it can decline, and I'm never told to pour a vintage where it has
   been declined.
3. I can never record a new bottle for a time when one of my open ones would have done, even if I've
   poured that one away or handed it over since.
4. Every milliliter of every opened bottle is poured, remaining or discarded, in whatever order I
   record things, and no record of it is ever changed or lost.
5. Two of us are never sent to the same restaurant at once.
6. Only the manager sets up wines, restaurants and people, and no other representative can see or
   use my visits, or a bottle while I have it.
7. When a restaurant is made inactive, my visit there is canceled, unless I've recorded a pour at it.
8. Unless I've already poured there, the board never expects me at a restaurant outside its hours, or
   sooner than I can get there. While I'm pouring in another area, that's at least two hours from now.
9. The board never chooses me a restaurant outside my areas.
10. A visit where I'm pouring is never below one where I haven't poured.
11. An unfinished bottle is always in exactly one person's bag, and handing it over never changes what's
    in it, or when it spoils.
12. A wine that I've poured never takes a place in a restaurant's lineup unless the restaurant wants it
    now, even for a late opening.
13. Asking for calls never puts a visit that I already had off to a later day.
14. I can never record a pour or a discard for a time when I didn't have the bottle, except for a
    manager's discard.

## Other rules

### Bottles and lineups
- A bottle is past its keeping time from the instant that the time is up. A change to a wine's keeping
  time applies to its open bottles, but a change to its size or cost doesn't.
- The lineup names the newest vintage that might be bought, but any that might be can be opened.
- A wine leaves the lineup once it's poured, but its bottle may be replaced if it will no longer do,
  so long as the restaurant wants the wine and no open bottle could take its place.
- A bottle that was opened against the rules is refused, so its wine and its cost are in no figure.
- A pour needn't be in the lineup, and counts like any other apart from rule 12. It's refused if the
  bottle had spoiled or the vintage was declined. Wine that was poured anyway is recorded as a discard.
- A bottle's history lists its pours and its discards in the order that they were recorded. Whoever
  has the bottle sees all of it, with the ids of other people's visits, though those still get 404.
  Someone who has handed it over still sees what they poured from it in their own visits.
- If the server's clock is set back to before a handover, even the receiver's undated pours and discards
  get `bad_time` until it catches up.

### Reports and the summary
- A report may decline a vintage that's on sale, or that anyone has ever poured at that restaurant,
  even at a canceled visit. It may order one that's on sale, or was poured at its own visit. Any other
  is refused, since it's probably mistyped.
- A decline is final, and covers one vintage of one wine. The restaurant may still order that vintage.
- A follow-up is due at the report's `follow_up_at`, which has to be in the next 366 days, or else in 7
  days if a vintage was poured and left undecided. Any representative may make it, and the manager sees
  it as due until the restaurant's next report settles it.
- Spoiled wine is "remaining" until someone records its discard, but counts as waste at once. Waste is
  discarded plus spoiled wine, at its share of the bottle's cost. Sample cost is the whole cost of
  every bottle that was opened, and a sale is a visit that ends with an order. Each bottle's waste cost,
  the waste percentage and sample cost per sale round half to even.
- In a summary, a bottle belongs to the period in which it was opened, and a visit to that of its
  report. A period includes `from` and not `to`. A wine's visits are those at which it was poured,
  ordered or declined. Canceled visits aren't counted, though their pours are.

### Booking
- The board sends nobody to a restaurant before its follow-up is due, for 14 days after a report with
  no follow-up, or for a day after a cancellation. That's judged now, and not at the time of the call.
  Nor does it send anyone where there's nothing to pour, except for a follow-up.
- Booking your own choice ignores all of that, and areas and hours too. No opening or pour is refused
  for those.
- Areas match whatever their case or surrounding spaces, and are shown as they were typed. Setting a
  representative's areas replaces them all, and `areas` has to be sent, even if it's empty. Changing
  those, or a restaurant's area or hours, cancels nothing.
- A report places its representative until midnight, South African time, in the area that its
  restaurant has now. From midnight it doesn't count toward a drive, even if it was made at 23:30. A
  canceled visit places nobody, even if it has a pour.
- A booked visit holds its restaurant until it's reported or canceled. Disabling a representative
  cancels theirs.
- An inactive restaurant can't be booked, and its follow-up isn't listed. Only the change from active to
  inactive cancels its visit, just as the manager would, even if a bottle was opened there. Making it
  active again doesn't bring the visit back.
- A visit that outlasts its restaurant's closing keeps its lineup. Until it's reported, it may still say
  to open another wine there, and later calls count on that bottle.

### Accounts, retries and limits
- The manager may cancel anyone's visit and discard from anyone's bottle, but can't open, pour or report
  for them.
- Older data may have several managers of the same rank, who can't disable, enable or reset each other.
- A login lasts 30 days.
- A write that's retried with its idempotency key within a day isn't done again, and gets its first
  reply. But a retried booking gets the board or the visit as it is now.
- No two wines share a name, and no two restaurants a name and an address, whatever their case.
- There can be 500 wines of 20 vintages each, and 5,000 restaurants that want 30 wines each, with
  lineups of up to 8. A representative can have 8 booked visits, 200 unfinished bottles and 50 areas. A
  visit can have 100 pours, 100 orders and 100 declines. A bottle holds at most 3,000 ml, a wine keeps
  for at most a year, and a cost or an order is at most R10,000,000. An area's name is at most 200 bytes.
