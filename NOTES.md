# Notes

## Open questions about the spec
- **Should a driver be told to move a raft off a trailer that's being left?** A raft counts as aboard
  the vehicle, so if it goes on with the same vehicle and its trailer doesn't, the page says "unhitch"
  and nothing of the raft. A driver who takes that literally leaves the raft on the old trailer. The
  plan doesn't know which of the two carries a raft, but a line could list those that have to go on.

## Rules that must always hold
1. No vehicle moves without a driver who is in it, and who may drive it and tow its trailer.
2. A vehicle never carries more people than it has seats, or more rafts than it and its trailer have
   spaces for.
3. Every person, raft, vehicle and trailer leaves from where it last arrived, and only after it has
   arrived. Nobody is in two places at once.
4. Everyone and everything ends the day at its stated overnight place.
5. Every trip goes downstream, on time, with its own people and rafts.
6. No drive is quicker than the roads allow.
7. My itinerary shows every leg that I'm on, once and in order, and no other. The summary and the
   list under "The day" agree with the itineraries.
8. If every driver does just what their own page says, each drive leaves with exactly the people,
   rafts and trailer that "The day" lists for it, and every vehicle ends the day empty and unhitched.
9. The summary's waiting is just what the "Wait" rows on the guests' pages add up to, guest by guest.

## Other rules
The owner has settled these:
- A trip's times are fixed. A day that can't keep them gets no plan at all, not a late one.
- A detour counts against a plan as waiting does.
- How many people a raft holds is the booking's affair, and isn't checked.
- `starts` is optional. A transfer that no trip ties down leaves as early as everyone's hours allow.
- For now, loading, hitching and changing trucks take no time, and a plan isn't saved.

What the pages say:
- A person, raft or trailer *stays aboard* from one of a vehicle's drives to its next if those two
  drives are also its own two legs in a row. Otherwise it gets off after the one, or on before the
  other. So a change of driver alone takes nobody off, not even the old driver if they ride on.
- Under each "Drive" row, and no other, come these lines, in this order. An empty part is left out,
  and so is a line with nothing to list.
  1. "Already aboard": the people and then the rafts that stayed aboard from the vehicle's last
     drive. It's printed only if the driver's own last leg wasn't driving that drive.
  2. What to hitch, load and pick up where the drive starts.
  3. What to drop off, unload and unhitch where it ends.
  4. For a driver who won't be on the vehicle's next drive, who takes it, and when.
- Those lines list people and rafts in the order of "The day", and never name the page's owner.
- A guest's stop between two legs is a "Break" if it's after their first trip and before their last,
  wherever it is, and otherwise a "Wait". Staff always "Wait". The summary's "Waiting" leaves breaks
  out of both its count of guests and its longest time. "Detours" counts those between trips too.

How a day is read and planned:
- A plan is judged by its total. A minute of one guest's waiting or detours counts as four minutes of
  driving, and a guest's change of vehicle as three minutes of waiting. So a small group may wait to
  spare a large one. Each person or thing on a drive, the vehicle included, adds a tenth to its cost.
  A change of vehicle counts as two minutes of driving for staff, and five for a raft or a trailer.
- The drives are timed to cost the guests as few minutes as they can, in all. Within that the staff's
  days are kept short, and then each drive leaves as soon as it can.
- A group of guests may be split among vehicles.
- Guests never drive. Staff may drive and tow only what's listed for them, and a guide may drive
  before and after a trip.
- A vehicle tows one trailer at a time. Anyone may wait, and anything may be left, at any place.
- Nobody walks, and nobody travels by river except on their own trips. A landing needn't have a road.
- A raft takes one space.
- A trip needs at least one person and one raft. A person or a raft may be on several trips.
- The day lies between two midnights, and a road takes from 1 minute to 24 hours.
- People, rafts, vehicles and trailers all need different names. Names ignore case, and spaces at
  their ends, but are printed just as they were declared. An unknown field in the file is a mistake.
- "This day can't work" is certain. "No plan was found" only means that the search failed.
