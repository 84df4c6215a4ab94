# Notes

## Open questions
- **What does "on the critical path" mean when paths tie?** Here a job is critical in a trial if it
  has no slack against that trial's own finish, so every job on a tied path counts. Slack against
  opening night would instead count every job on any path that is late.
- **Are durations working time or elapsed time?** Here they are working time, on one calendar for
  the whole company. Paint doesn't dry, and deliveries don't travel, on a day off.
- **Do jobs compete for crew, or run late together?** The spec mentions neither, so here a job starts
  as soon as all that it waits for is done, and each duration is drawn by itself.

## Rules that must always hold
1. No job starts before all that it waits for is done, and the show isn't ready until every job is.
2. Given the same durations, every trial has the same finish and the same critical jobs as it has
   when it's worked out by itself in the plain way.
3. The same file, seed and number of trials give me the same report, on any machine.
4. If jobs wait on each other in a circle, I'm told which ones, and I get no odds.
5. A job never takes less than my shortest estimate, or more than my longest.
6. Every trial that I asked for is counted once, and is on time only if it's done by opening.
7. A mistake in my file is reported, and never quietly changes the odds.
