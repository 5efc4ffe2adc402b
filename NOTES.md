# Notes

## Open questions about the spec
- **How long does practice take?** The spec gives no times. The ones in README.md are guesses, which the tutor can scale with `pace`. A tutor should look them over.
- **What is "learned with marks"?** We take it to be two sessions with marks that went well, on different days. The plan assumes that the sessions it lists will go well, until she reports otherwise.
- **What is "ready"?** We take it to be the day on which every lesson has been learned without marks and reviewed twice. The final rehearsals come after it.
- **What if she hasn't learned everything by a final rehearsal?** The rehearsal stays, she uses the marks for what she hasn't yet learned without them, and the plan says that she's behind.

## Rules that must always hold
1. Every word of my reading is in exactly one lesson.
2. A lesson ends only where my tutor allows a break.
3. I'm never asked to chant a phrase without marks before I've learned it with marks.
4. No day asks for more minutes than I have that day.
5. Falling behind never takes away my final rehearsals. If one can't be held, or I won't be ready for it, I'm told.
6. What I've reported is never lost, and I'm never credited with a lesson that I didn't report.
