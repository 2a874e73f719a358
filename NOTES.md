# Notes

## Open questions about the spec
- **Can a launch be moved?** The spec doesn't say. Here a trip's times are fixed, and a day that
  can't keep them gets no plan at all, not a late one.
- **What is waiting?** Here it's the time that a guest stands about between their first pickup and
  their last drop-off. A detour counts against a plan just as much, or a truck could hide a wait by
  driving around.
- **How long does loading take?** The spec gives only road times, so loading, hitching and changing
  trucks take no time of their own. Put a margin in the road times, and rigging in the trip's.
- **Should a driver's page say what to load?** Here it names the vehicle and the trailer, but not who
  or which rafts get on and off. That's under "The day", so a driver needs that list too. The page
  could list them under each drive, and would be about three times as long.
- **Can itineraries be printed at different times?** Here `--for` plans the whole day again, so after
  any change to the file or the effort, a page may not fit those already handed out, and nothing on
  it shows that. The plan could be saved once, or each page marked with its plan.
- **When does a transfer go, if no trip sets its time?** Here as early as everyone's hours allow,
  which is midnight if the file gives none. `starts` could be required, or default to the morning.

## Rules that must always hold
1. No vehicle moves without a driver who is in it, and who may drive it and tow its trailer.
2. A vehicle never carries more people than it has seats, or more rafts than it and its trailer have
   spaces for.
3. Every person, raft, vehicle and trailer leaves from where it last arrived, and only after it has
   arrived. Nobody is in two places at once.
4. Everyone and everything ends the day at its stated overnight place.
5. Every trip goes downstream, on time, with its own people and rafts.
6. No drive is quicker than the roads allow.
7. My itinerary shows every leg that I'm on, once and in order, and no other. The summary and the
   list under "The day" agree with the itineraries.

## Other rules
- A plan is judged by its total. A minute of one guest's waiting or detours counts as four minutes of
  driving, and a guest's change of vehicle as three minutes of waiting. So a small group may wait to
  spare a large one. Each person or thing on a drive, the vehicle included, adds a tenth to its cost.
  A change of vehicle counts as two minutes of driving for staff, and five for a raft or a trailer.
- The drives are timed to cost the guests as few minutes as they can, in all. Within that the staff's
  days are kept short, and then each drive leaves as soon as it can.
- A guest's time between two of their own trips is reported as waiting, though no plan can shorten it.
- A group of guests may be split among vehicles.
- Guests never drive. Staff may drive and tow only what's listed for them, and a guide may drive
  before and after a trip.
- A vehicle tows one trailer at a time. Anyone may wait, and anything may be left, at any place.
- A driver who won't be on their vehicle's next drive is told who takes it, and when.
- Nobody walks, and nobody travels by river except on their own trips. A landing needn't have a road.
- A raft takes one space. How many people a raft holds isn't checked.
- A trip needs at least one person and one raft. A person or a raft may be on several trips.
- The day lies between two midnights, and a road takes from 1 minute to 24 hours.
- People, rafts, vehicles and trailers all need different names. Names ignore case, and spaces at
  their ends, but are printed just as they were declared. An unknown field in the file is a mistake.
- "This day can't work" is certain. "No plan was found" only means that the search failed.
