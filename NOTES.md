# Notes

## Open questions about the spec
- **How do weights and past timings combine?** The spec doesn't say. Here the weights count as one more past run. So they decide the percentage alone when no run matches, and matter less as more do.
- **What if too few runs match even when nothing is left to relax?** The estimate uses the runs that do match, even if there are none, and says that they weren't enough. A condition that isn't listed in `relax` is never removed.
- **May a device skip a stage, or report out of order?** Here it may not. It gets 409, and reports a stage that it skipped with a duration of 0.
- **Which facts can a filter compare?** The three that the spec names (firmware, cold boot and storage type), and which device it was.
- **Who are the operators?** An admin adds them, and each has a fleet that is kept apart from the others.

## Rules that must always hold
1. My splash screen shows a percentage from 0 to 100, and it never goes down during a boot.
2. It shows 100 once the final stage has been reported, and never before.
3. My filter loses only conditions that I said may be relaxed, in my order, and no more of them than it takes to find enough runs.
4. The answer names the filter that was really used, and how many runs backed it.
5. A run is never lost, and a stage's duration never changes once it has been reported.
6. Only my device's own key can report its stages, and no other operator can see my fleet or sway its estimates.
