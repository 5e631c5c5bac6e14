# Notes

## Open questions
- **Does a food count as eaten while one of its figures is forgotten?** If a household sold some of
  its maize and can't say how much, any of the maize that it says it ate could be the maize that it
  sold. The spec says "never", so none of that maize counts until the figure is given. That can
  overstate a shortfall by a lot, so such results are marked `incomplete`, and show what was said
  beside what was counted.
- **Does a household cope with a drought?** The spec doesn't say how, so the estimate assumes that
  it does nothing new: it sells no more animals and finds no more work.
- **Who may use the service?** The spec names roles and no way to get one. Anyone who can reach the
  service may sign up and start a survey, and sees no other survey until its supervisor adds them.

## What must always hold
1. Grain that was sold, stored or kept for seed is never also counted as eaten.
2. A herd's changes balance in whole animals, or the herd is flagged.
3. A gap that nobody has resolved stays visible in the results, and is never filled with an
   invented figure.
4. The follow-up is always about the largest gap that hasn't been asked about.
5. A poorer harvest or a higher price never makes a household look better off.
6. Only a survey's team sees its interviews, and an interview has nowhere to say who the household
   is.
7. An answer that the service has acknowledged is never lost.
