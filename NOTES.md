# Notes

## Open questions

SPEC.md is a short brief. These are the readings chosen where it could mean more than one thing.

- **Is an echo's strength limit absolute, or relative to the direct sound?** Absolute, in dB at the
  seat. So more early sound never hides an echo.
- **What is an echo's delay measured from?** The first sound to reach that seat from that performer,
  which is a reflection if the direct path is blocked.
- **Does the budget pay for each purchase, or for what is standing?** For what is standing. Taking
  a panel down gives its cost back. Every player of a hall has the same budget.
- **Do players know where the performers will stand?** Yes, for the whole week, so that they can
  plan their few moves.
- **Who may be a mentor?** Any member, by setting a hall. A mentor can't compete in their own hall.

## Rules that must always hold

1. My panels never cost more than my budget.
2. A reflection counts only if it strikes the actual panel or wall and nothing blocks any leg of its
   path, and every such path of up to two bounces does count.
3. A seat complains of an echo only when a reflection is both later and stronger than the mentor's
   limits, and always does then. Every complaint shows the path that caused it.
4. Nobody changes more panels between two concerts than the mentor allows.
5. A concert is played once, in the same hall for everyone, with my panels as they stood when it
   began. Nothing that happens later changes what its audience said.
6. No rival can see or move my panels, or read my complaints.
