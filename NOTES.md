# Notes

## Open questions
SPEC.md leaves these open. Each has the answer that the service uses today.

1. **Does "all loads" mean the whole plant?** Yes. While any load is projected to be late, on any
   line, no harvest is confirmed, not even one for next week. The manager clears that by postponing
   harvests, adding capacity, or recording kilograms as processed or rejected. The looser reading,
   "makes no load worse", would let buyers go on booking in the meantime.
2. **Who sets a freshness limit, and when does it run?** The manager sets one for each line. It runs
   from the moment that draining starts until the load's last kilogram is processed.
3. **Can two lines take the same size?** No. Enter lines that share a size as one, with their
   capacities added up.
4. **Does shrimp count as processed before someone says so?** No. It's waiting until it's recorded,
   so a plant that reports late looks further behind than it is.
5. **Does the service postpone harvests itself?** No. It shows which ones should be postponed, and
   the manager or the buyer does it, since someone has to tell the farmer.

## Rules that must always hold
1. My harvest is confirmed only if every load, mine and everyone else's, is processed within its
   freshness limit at the top of its weight range.
2. A load that comes in lighter than the top of its range never makes another load late.
3. Once my pond is being drained, nobody postpones, moves or cancels the harvest, or advises that.
4. Kilograms received always equal those processed, waiting and rejected.
5. No other buyer sees or changes my harvests.
6. Only the manager sets capacity and records weights.
