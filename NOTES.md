# Notes

## Open questions

1. **May anyone approve a pending link whose sense was corrected before corrections had authors?** The ticket speaks only of an unknown order, but who made those corrections is unknown too, and rule 17 has to hold. So today nobody may, and the link has to be proposed again.

## Rules that must always hold

1. A translation is called exact only when every link on its route is an approved equal.
2. A route that both widens and narrows the meaning is marked uncertain, and a wider word is never passed off as a narrower one, or the reverse.
3. Two senses are never joined because they're spelled alike. Every step of a route is a link that someone entered.
4. A link counts as approved only if a reviewer other than its author approved it, and a rejected link is never followed.
5. What a reviewer approved can't be reworded afterwards.
6. The same evidence is never counted twice as support.
7. If approved routes in reach contradict each other about a word, it's never called exact, broader or narrower, unless the answer says that the check was cut short.
8. A disputed word always comes with two real routes that disagree.
9. An uncertain word never ranks above one that isn't.
10. An import is stored whole or not at all, and sending it twice, even simultaneously, adds no more senses or links than sending it once.
11. An import never takes two senses for one because of spelling alone.
12. Approving an import approves only its own pending links, and never for their author.
13. A correction changes only the term and the definition, of only the sense that it names.
14. Only a sense's author or a reviewer can correct it.
15. A sense is found by the term that it shows.
16. A link whose words changed after it was proposed is approved only by a call that gives the current count, even if a correction arrives simultaneously.
17. Nobody approves a link whose words they changed after it was proposed.
18. An import never proposes a rejected link again, unless one of its senses has changed since.

## Other rules

- A candidate's route is its shortest, except that any approved route comes before one with a pending link, and then any certain route before an uncertain one. If equally good routes disagree, one that drifts is shown.
- The order in which links were entered never decides whether a word is disputed, even if the check is cut short. It may decide which of the two routes is `route`.
- Approving a link that contradicts others isn't refused.
- A route may pass through any language, including the source's and the target's, but never through one sense twice. `to` may be the source's own language, which finds the everyday word for a clinical one.
- `drift` is that of the route shown, even if an equally good one drifts less.
- Pending links are followed only on request.
- Independent routes share no link, and no sense between their ends. They may share a language or a contributor.
- Support takes the shortest remaining route each time, though another choice might count more. Counting stops only at 10, or when no agreeing route is left that's independent of those counted, or where `is_support_cut_short` says so. A route with a pending link doesn't support an approved one.
- Candidates with the same length and support are ordered approved first, then by less drift, and then oldest first.
- `GET /translations` gives five senses to a page, and the first 20 candidates of each.
- Two senses have at most one pending or approved link between them. To correct it, reject or withdraw it, and propose another.
- Senses and links are never deleted, and a link is never edited. A retired sense can still be read by its id, but isn't listed and can't be linked.
- A link that was approved and then rejected doesn't stop a correction. A retired sense is a 409 even if it's sent the wording that it has.
- A `null` term or definition in a correction is a 400. A 403 or a 404 comes before a 400, and a 400 before a 409.
- A correction that puts the old words back counts as another change, so an import may then propose a rejected link again as it was. One that changes nothing doesn't count.
- In an approval, a bad `corrections` is a 400 before a reviewer's 403 or 404, and an empty one is bad. A link that has been decided is still a 403 for whoever changed its words, and otherwise says that it's decided, whatever the count. An import's count is checked even if it has no pending link.
- Someone who changed a link's words can still reject it, and can approve a new link between the same senses.
- A translation shows each sense as it was worded when the links were read. An upload that's repeated under its `idempotency-key` shows its lookalikes as they were worded the first time.
- After a correction, a sheet that still has the typo adds a new sense.
- Looking up a term ignores case, outer spaces, the kind and number of spaces between words, and invisible characters such as direction marks. In any language, the apostrophes U+0027, U+2018, U+2019 and U+02BC are one sign, full-width forms (U+FF01 to U+FF5E) are their plain ones, and i, I, ı and İ are one letter. Other accents matter. A term is shown as it was entered.
- A language is a tag such as `en` or `pt-BR`, in any case. `pt` and `pt-BR` are different languages.
- A term is one line of up to 200 characters, a definition of up to 1,000, and an account's name of up to 100. Each needs a character that can be seen.
- Only the admin makes accounts, so contributors are trusted and have no quota. An account's role can't be changed, and its approvals stand after its token is revoked.
- The admin is trusted with tokens. They can make one for any reviewer, and approve their own link in that name.
- An import's header is its very first line, so a blank first line or an empty upload is a 400. So is a column with no name, and a row of data with more or fewer cells than the header, unless all its cells are empty.
- An import's cells are trimmed of any kind of space. Column names, relations and registers are in lower case. A term or a definition is "exactly" a sense's only if it has the same characters, in the same case.
- An id in an import names a sense that was stored before it, and never one that an earlier row adds.
- A definition beside an id isn't compared with a sense that its own row or a later one adds. Once that sense is stored, the same sheet is faulty.
- A faulty row's `error` gives its first fault.
- Who may approve or withdraw an import doesn't depend on whether any of its links are still pending.
- A dry run, or an upload that's refused, doesn't use up its `idempotency-key`.
