# Notes

## Open questions about the spec
- **Is a file "touched" by the rules on transfers and on rides between trips, if its old plan had no such
  wait or detour?** It's taken to be, as rule 14 says. Its plans are now judged in another way, so the
  search may end on another plan, which is about as good. Keeping the old one would mean searching the old
  way first, and then searching again on each day that had the fault.

## Rules that must always hold
1. No vehicle moves without a driver who is in it, and who may drive it and tow its trailer.
2. A vehicle never carries more people than it has seats, or more rafts than it and its trailer have
   spaces for.
3. Every person, raft, vehicle and trailer leaves from where it last arrived, and only after it has
   arrived. Nobody is in two places at once.
4. Everyone and everything ends the day at its stated overnight place.
5. Every trip goes downstream, on time, with its own people and rafts.
6. No drive is quicker than the roads allow, by whichever of a road's entries I go.
7. My itinerary shows every leg that I'm on, once and in order, and no other. The summary and the
   list under "The day" agree with the itineraries.
8. If every driver does just what their own page says, each drive leaves with exactly the people,
   rafts and trailer that "The day" lists for it, and every vehicle ends the day empty and unhitched.
9. The summary's waiting is just what the "Wait" rows on the guests' pages add up to, guest by guest.
   No guest is left off every leg without the summary saying so.
10. Every loading, unloading, rigging, briefing and derigging has its full time, with everyone and
    everything that it needs there, within their own hours, and doing nothing else. Rigging and
    derigging need at least one of the staff.
11. A file with no `stop_minutes`, `rigging`, `briefing`, `derigging` or `round_pickups` gets the same
    drives, loads and times as it did before there were such fields, and about as quickly.
12. Rounding pickups changes only times. Every drive keeps its route, vehicle, driver and load, and none
    leaves later.
13. A file without `round_pickups`, or with 1, gets just the output that it did before there was such a
    field.
14. Rules 11 and 13 give way for these, and for nothing else:
    - A file with a transfer who has their own `earliest`, or with a guest who has to be driven between two
      of their trips, may get another plan.
    - A file is refused if a road's entries disagree, or if a trip has rigging or derigging and no staff.
    - The summary has a line for the guests who are on no trip or drive.

## Other rules
The owner has settled these:
- A trip's times are fixed. A day that can't keep them gets no plan at all, not a late one.
- A detour counts against a plan as waiting does, even between a guest's own trips. So does getting on and
  off there. A "Break" costs nothing.
- How many people a raft holds is the booking's affair, and isn't checked.
- `starts` is optional. A transfer waits from their own `earliest`, even if it's before `starts`. One with
  none may leave at any time within their hours. A guest who is on a trip never waits before their first leg.
- For now, a plan isn't saved, and a page doesn't say which plan it's from.
- A pickup with no room to go back stays unrounded, with no warning. It isn't moved later.
- If only one of two pickups can be round, it's the earlier. But one that can't be round anyway does leave
  earlier for a later one, by no more than is needed.
- There's no limit on the waiting that rounding adds.
- Loading costs a plan only what it costs the guests. So with time to spare, a driver may unhitch a
  trailer and hitch it again later, where towing it along would be less work.
- A guest's getting on and off counts as their time when plans are judged, though it isn't waiting.

What the pages say:
- A person, raft or trailer *stays aboard* from one of a vehicle's drives to its next if those two
  drives are also its own two legs in a row. Otherwise it gets off after the one, or on before the
  other. So a change of driver alone takes nobody off, not even the old driver if they ride on.
- But no raft stays aboard when the vehicle's trailer gets off, even if the vehicle has raft spaces of
  its own. Hitching a trailer to a vehicle that had none takes no raft off.
- Under each "Drive" row, and no other, come these lines, in this order. An empty part is left out,
  and so is a line with nothing to list.
  1. "Already aboard": the people and then the rafts that stayed aboard from the vehicle's last
     drive. It's printed only if the driver's own last leg wasn't driving that drive.
  2. What to hitch, load and pick up where the drive starts.
  3. What to drop off, unload and unhitch where it ends.
  4. For a driver who won't be on the vehicle's next drive, who takes it, and when.
- Those lines list people and rafts in the order of "The day", and never name the page's owner.
- People's pages have rows for "Rigging", "Briefing" and "Derigging", with the trip's name. A driver's
  has "Loading" and "Unloading", which follows all the lines under the drive. A passenger's has
  "Getting on" and "Getting off". A row of no minutes is left out, and none of these is waiting.
- Everywhere else, a drive's times are when it moves. The pages of things have no such rows.
- A guest's time between two rows is a "Break" if it's after their first trip and before their last,
  wherever it is, and otherwise a "Wait", even aboard at another's stop. Staff always "Wait". The
  summary's "Waiting" leaves breaks out of both its count of guests and its longest time. "Detours"
  counts those between trips too.

What takes time:
- A trip's guests are due when its briefing starts, and are free when it lands. Its staff and rafts are
  due when the rigging starts, and are free after the derigging. With no rigging, the rafts are still
  due when the briefing starts. A trip for which any of this is outside 00:00 to 24:00 is a mistake.
- Each "At" line takes `people` once if it names anyone, `raft` for each raft, and `trailer` if it names
  one. So a driver's own getting on or off takes no time.
- A drive's loading ends as it leaves, and its unloading starts as it arrives. Both hold its vehicle,
  driver, trailer and all its rafts. A passenger who gets on is needed for the last `people` minutes of
  the loading, and one who gets off for the first `people` minutes of the unloading.

How a day is read and planned:
- A plan is judged by its total. A minute of one guest's waiting, detours or getting on and off counts
  as four minutes of driving, and a guest's change of vehicle as three minutes of waiting. So a small
  group may wait to spare a large one, and guides and rafts go ahead where that spares guests the
  rigging. Each person or thing on a drive, the vehicle included, adds a tenth to its cost. A change of
  vehicle counts as two minutes of driving for staff, and five for a raft or a trailer.
- The drives are timed to cost the guests as few minutes as they can, in all. Within that the staff's
  days are kept short, and then each drive leaves as soon as it can.
- Pickups are rounded after that, so the waiting that it adds has no say in which plan is chosen.
- The drives that lead up to a pickup are the earlier ones of everyone and everything on its drive, and
  those that lead up to them. A ride home moves if it's one of those, or if it shares the pickup's drive.
- A guest who is only transferred has a pickup too. One whose day begins on the river has none.
- A group of guests may be split among vehicles.
- Guests never drive. Staff may drive and tow only what's listed for them, and a guide may drive
  before and after a trip.
- A vehicle tows one trailer at a time. Anyone may wait, and anything may be left, at any place.
- Nobody walks, and nobody travels by river except on their own trips. A landing needn't have a road.
- A raft takes one space.
- A trip needs at least one person and one raft. A person or a raft may be on several trips.
- The day lies between two midnights, and a road takes from 1 minute to 24 hours.
- People, rafts, vehicles and trailers all need different names. Names ignore case, and spaces at
  their ends, but are printed just as they were declared. An unknown field in the file is a mistake.
- "This day can't work" is certain. Its reasons go by when each is due and free, and by the roads, but
  not by `stop_minutes` or the drivers' hours. "No plan was found" only means that the search failed.
