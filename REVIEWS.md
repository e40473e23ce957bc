# Reviews

## 2027-01-07, at 097d814
Two bugs, both in what a search costs. I found no wrong estimate, lost data, panic or way into another fleet.

### Bugs
**1. After a rollout, a fleet with a `starts_with` or `>=` filter takes minutes to start, and most starts get 503.**
- **Input.** A config has two stages, and 500,000 finished runs from about 2,000 devices, on firmware 1.0 and 2.0. Its `filter` and its `relax` are both `["firmware starts_with \"3.\""]`, which is the form of README's example. Then 2,000 devices send `POST /runs` at once, with firmware 3.0. I added the history by SQL and analyzed it, on four cores.
- **The right answer** is 201 for all of them within seconds. They all ask the same question, and one such start alone takes about a second or less. The same burst is done in 7 to 8 s with `firmware starts_with "2."`, `firmware in ("3.0", "3.1")` or `firmware = $firmware`. README warns of a second for each million runs, and NOTES.md allows a 503, but neither leads an operator to expect minutes.
- **What it did.** 228 got 201, and 1,772 got 503. When each device tried again a second after a 503, the last got its run after 263 s, on its tenth try. With `firmware >= "3"`, that was 200 s. Until then a screen has no estimate. Another fleet wasn't delayed.

**2. A search that only asks for the same facts can read far more than 11,000 rows.** This one is small.
- **Input.** In that history, 100,000 of the runs are one unit's, all on firmware 1.0. That's a week of rebooting at the rate that's allowed. The filter is `["firmware = $firmware", "device_id = $device_id"]`, and that unit starts a run on 2.0.
- **The right answer** is "about 11,000 rows at most, however many have been kept", as README says. Either condition alone meets that.
- **What it did.** It read 100,002 rows, counted as in test/long_history.py. The estimate was right, and took 0.1 s.

### Known gaps, for the owner to decide
README.md or NOTES.md names each of these. I tried them, and they could hurt a user.
- **A unit in a reboot loop can still take over its fleet's estimates.** Twenty kiosks each had one 20 s boot, and a broken unit's boots took 0.2 s. After 9,001 of those, a kiosk was still told 20,000 ms. After 10,000, which the rate limit allows in 17 hours, it was told 200 ms, with `has_enough_runs` true.
- **A live bar can stand still for a whole attempt.** A 10 s stage was retried after 30 s, at 48%. The bar was still at 48% 31 s into the new attempt. This is the open question in NOTES.md.
- **One reply from a clock that's ahead lasts for the rest of the attempt.** I stood in for one that's a minute ahead by moving the stage's start. With that put right, a 10 s stage that had just begun stayed at 49% and late.
- **A unit that sends the same `idempotency-key` at each boot** gets 201 and 100% as its next boot begins, and that boot isn't recorded.
- **`firmware >= "2.9"` leaves out 2.10,** with no warning when the config is saved.
- **Three fleets with slow filters delay the others' starts.** With 0.5 s searches, a fourth fleet's start went from 0.03 s to 0.9 s. Its estimates weren't delayed.

### What else I tried, and found right
- 900 random boots against a model written from README.md, with config edits, widening, shares, unfinished runs and extreme weights and durations.
- About 40 odd texts as names and facts, about 40 odd conditions, bad attempts and ids, and paging through 302 configs.
- No key, a sibling's, another fleet's and a replaced one, a changed password, and the limit of 600 starts.
- Two copies of the server: 32 repeats of one start at once, a kill after a retry, and 24,000 overlapping polls, retries and reports, in which no bar fell.
- The largest config, on 999 past runs and with all 20 conditions relaxed: a start takes 1 s. With 100 stages and no widening, 2,000 starts at once took 26 s, which is near the 30 s limit.
