# Notes

## Open questions about the spec
- **Can a launch be moved?** The spec doesn't say. Here a trip's times are fixed, and a day that
  can't keep them gets no plan at all, not a late one.
- **What is waiting?** Here it's the time that a guest stands about between their first pickup and
  their last drop-off. A detour counts against a plan just as much, or a truck could hide a wait by
  driving around.
- **How long does loading take?** The spec gives only road times, so loading, hitching and changing
  trucks take no time of their own. Put a margin in the road times, and rigging in the trip's.

## Rules that must always hold
1. No vehicle moves without a driver who is in it, and who may drive it and tow its trailer.
2. A vehicle never carries more people than it has seats, or more rafts than it and its trailer have
   spaces for.
3. Every person, raft, vehicle and trailer leaves from where it last arrived, and only after it has
   arrived. Nobody is in two places at once.
4. Everyone and everything ends the day at its stated overnight place.
5. Every trip goes downstream, on time, with its own people and rafts.
6. No drive is quicker than the roads allow.
7. My itinerary shows every leg that I'm on, and no other.
