# Notes

## Open questions
- **Will the real billing service keep idempotency keys for good?** When a reply is lost, nothing on
  this side can tell whether the passage was billed. The worker sends it again under the same key,
  perhaps days later, and relies on billing to give the same answer and not charge again.
- **Can the real sensors number their readings?** The worker tells a repeat by the sensor's name and
  the reading's number, so that it knows one however late it comes.
- **May a vehicle be billed without all three readings?** The spec doesn't say. For now it may, once
  its window has closed, if it has an axle count and either a tag or a confident plate.

## Rules that must always hold
1. Every reading ends up in exactly one passage, even if it comes late or twice.
2. Nobody is charged twice for one passage, whatever is retried or restarted.
3. Nobody is charged on a guess. A reading that could fit either of two vehicles waits for more
   evidence, and if none comes it goes to review with the candidates.
4. A passage is one vehicle: one lane, one moment, one plate and one axle count.
5. No passage is forgotten. Each is sent until billing or review has taken it.
6. Stopping the worker loses nothing, and the next start carries on where it left off.
