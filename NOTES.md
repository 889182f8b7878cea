# Notes

## Open questions

- **Should a short, drifted candidate rank above a longer, exact one?** The spec ranks "by length and independent support", so it does. The verdict only breaks ties.
- **What makes support independent?** Here, routes are independent if they share no link and no sense between their ends. They may still share a language or a contributor.
- **May a link that awaits review be followed?** Only if the caller asks for that, and the result is never exact.
- **What if approved links contradict each other?** The shorter route is believed. Between equally short ones, the one that drifts is shown, with the other beside it. Approving a contradictory link isn't refused.

## Rules that must always hold

1. A translation is called exact only when every link on its route is an approved equal.
2. A route that both widens and narrows the meaning is marked uncertain, and a wider word is never passed off as a narrower one, or the reverse.
3. Two senses are never joined because they're spelled alike. Every step of a route is a link that someone entered.
4. A link counts as approved only if a reviewer other than its author approved it, and a rejected link is never followed.
5. What a reviewer approved can't be reworded afterwards.
6. The same evidence is never counted twice as support.
