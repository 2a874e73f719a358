# Notes

## Rules that must always hold
1. No vehicle moves without a driver who is in it, and who may drive it and tow its trailer.
2. A vehicle never carries more people than it has seats, or more rafts than it and its trailer have
   spaces for.
3. Every person, raft, vehicle and trailer leaves from where it last arrived, only after it has arrived,
   and ends the day at its stated overnight place. Nobody is in two places at once.
4. Every trip goes downstream, on time, with its own people and rafts. A day that can't keep a trip's
   times gets no plan at all, not a late one.
5. No drive is quicker than the roads allow, by whichever of a road's entries I go.
6. Every loading, unloading, rigging, briefing and derigging has its full time, with everyone and
   everything that it needs there, within their own hours, and doing nothing else. Rigging and
   derigging need at least one of the staff.
7. My itinerary shows every leg that I'm on, once and in order, and no other.
8. The list under "The day" and the summary agree with the itineraries. The summary's waiting is just what
   the "Wait" rows on the guests' pages add up to, guest by guest, and it names every guest who is on no leg.
9. If every driver does just what their own page says, each drive leaves with exactly the people,
   rafts and trailer that "The day" lists for it, and every vehicle ends the day empty and unhitched.
10. Rounding pickups changes only times. Every drive keeps its route, vehicle, driver and load, and none
    leaves later.
11. A time of 0 for a stop, a rigging, a briefing or a derigging, or a `round_pickups` of 1, is the same as
    leaving it out.

## Other rules
These are the ones that neither SPEC.md nor README.md gives.

### Reading a day
- People, rafts, vehicles and trailers all need different names. Names ignore case, and spaces at
  their ends, but are printed just as they were declared. An unknown field in the file is a mistake.
- The day lies between two midnights. A trip whose rigging, briefing or derigging is outside 00:00 to 24:00
  is a mistake. A road takes from 1 minute to 24 hours, and a landing needn't have one.
- A trip needs at least one person and one raft. A person or a raft may be on several trips.
- How many people a raft holds is the booking's affair, and isn't checked.

### What a plan may do
- Guests never drive. Staff may drive and tow only what's listed for them, and a guide may drive
  before and after a trip.
- A vehicle tows one trailer at a time, and a raft takes one space.
- A group of guests may be split among vehicles.
- Nobody walks, and nobody travels by river except on their own trips. Anyone may wait, and anything may
  be left, at any place.
- "This day can't work" gives reasons that go by when each is due and free, and by the roads, but not by
  `stop_minutes` or the drivers' hours.

### Which plan is chosen
- A plan is judged by its total, so a small group may wait to spare a large one.
  - A minute of one guest's waiting, detours or getting on and off counts as four minutes of driving.
  - Each person or thing on a drive, the vehicle included, adds a tenth to its cost.
  - A change of vehicle counts as three minutes of waiting for a guest, as two minutes of driving for
    staff, and as five for a raft or a trailer.
  - Loading costs only what it costs the guests. So with time to spare, a driver may unhitch a trailer and
    hitch it again later, where towing it along would be less work.
- The drives are timed to cost the guests as few minutes as they can, in all. Within that the staff's
  days are kept short, and then each drive leaves as soon as it can.

### Rounding pickups
- The waiting that rounding adds has no limit, and no say in which plan is chosen.
- The drives that lead up to a pickup are the earlier ones of everyone and everything on its drive, and
  those that lead up to them. A ride home moves if it's one of those, or if it shares the pickup's drive.
- A pickup that can't be round anyway does leave earlier for a later one, by no more than is needed.

### What the pages say
- A person, raft or trailer *stays aboard* from one of a vehicle's drives to its next if those two
  drives are also its own two legs in a row. Otherwise it gets off after the one, or on before the
  other. So a change of driver alone takes nobody off, not even the old driver if they ride on.
  No raft stays aboard when the trailer gets off, even if the vehicle has raft spaces of its own, but
  hitching a trailer to a vehicle that had none takes no raft off.
- Under each "Drive" row, and no other, come these lines, in this order. An empty part is left out,
  and so is a line with nothing to list.
  1. "Already aboard": the people and then the rafts that stayed aboard from the vehicle's last
     drive. It's printed only if the driver's own last leg wasn't driving that drive.
  2. What to hitch, load and pick up where the drive starts.
  3. What to drop off, unload and unhitch where it ends.
  4. "Leave": who drives the vehicle next, and when. It's printed if the vehicle has another drive, and
     that isn't the driver's own next leg. So a driver who goes elsewhere first, and then drives it,
     reads "for you".
- Those lines list people and rafts in the order of "The day", and never name the page's owner. So a
  driver's own getting on or off takes no time.
- Only people's pages have rows for jobs. "Rigging", "Briefing" and "Derigging" give the trip's name, and
  "Unloading" follows all the lines under its drive. A row of no minutes is left out.
- A guest's time between two rows is a "Break" if it's after their first trip and before their last,
  wherever it is, and otherwise a "Wait". A guest who is on a trip never waits before their first leg.
  Staff always "Wait". The summary's "Detours" counts those between trips too.
