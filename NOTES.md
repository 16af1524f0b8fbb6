# Notes

## Open questions about the spec
- **What happens after a crossing?** The spec doesn't say, but it asks for each crossing, and
  cancellations can undo one. So the watch turns round: offices get allowances for net
  cancellations, and a fall below the target is reported too. The rise after that is a new crossing.
- **Is it a crossing if it depends on an unreachable office?** Counting that office at its full
  allowance can reach the target when the true total hasn't. The analysts are told at once, but the
  alert says "assumed". It's confirmed or withdrawn later.
- **What if an unreachable office books more than it was allowed?** An allowance limits silence, not
  sales, so it can. The coordinator assumes just the allowance, as the spec says, and so that
  crossing may be seen only when the office is back.

## Rules that must always hold
1. While every office is within its allowance, the true total is below the target. After a confirmed
   rise it's the other way round: the total is still at or above the target.
2. Allowance is reassigned only after its holder confirms giving it up.
3. An unreachable office is always assumed to have used everything it was allowed.
4. An office says nothing while it's within its allowance, unless the coordinator asks.
5. A crossing that's announced as confirmed really happened.
6. A crossing that lasts is announced, once messages get through.
