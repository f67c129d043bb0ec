# Notes

## Open questions about the spec
- **Who picks the baker?** The spec has the player assign only start times. So either baker can do
  any job, and the program hands out bakers, bowls and shelves.
- **How long is a bowl in use?** From the start of the mixing until that dough's next job starts.
- **What is "warm at six"?** An order's last wait ends at 6:00, and has limits like any other.
- **Does the oven take time to change heat, or hands to load?** The spec names neither, so no.

## Rules that must always hold
1. No baker does two jobs in the same minute, and no bowl holds two doughs.
2. The oven never holds more trays than it has shelves, or trays that need different heats.
3. Every wait stays within its recipe's limits, so everything is ready and still warm at six.
4. Any working schedule is accepted, and no other is.
5. Each order list has a working schedule.
6. A hint never leads me into a dead end, and its chain really has no slack.

## Other rules
- A job that ends at 4:10 and one that starts at 4:10 don't overlap.
