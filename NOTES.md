# Notes

## Rules that must always hold

1. A translation is called exact only when every link on its route is an approved equal.
2. A route that both widens and narrows the meaning is marked uncertain, and an uncertain word never ranks above one that isn't. A wider word is never passed off as a narrower one, or the reverse.
3. Two senses are never joined, or taken for one by an import, because of spelling alone. Every step of a route is a link that someone entered, and that hasn't been rejected.
4. The same evidence is never counted twice as support.
5. If approved routes in reach contradict each other about a word, it's never called exact, broader or narrower, unless the answer says that the check was cut short. A disputed word always comes with two real routes that disagree.
6. A link is approved, singly or with its import, only by a reviewer who isn't its author and hasn't changed its words since it was proposed. If there's no record of who changed them, nobody approves it.
7. A link whose words changed after it was proposed is approved only by a call that gives the current count, even if a correction arrives simultaneously. What a reviewer approved can't be reworded afterwards.
8. Only a sense's author or a reviewer can correct it, and a correction changes only that sense's term and definition.
9. A sense is found by the term that it shows.
10. An import is stored whole or not at all, and sending it twice, even simultaneously, adds no more senses or links than sending it once.
11. Approving an import approves only its own pending links.
12. An import never proposes a rejected link again, unless one of its senses has changed since.

## Other rules

### Translations

- A candidate's route is its shortest, except that any approved route comes before one with a pending link, and then any certain route before an uncertain one. If equally good routes disagree, one that drifts is shown. `drift` is that of the route shown, even if an equally good one drifts less.
- A route may pass through any language, including the source's and the target's, but never through one sense twice. `to` may be the source's own language, which finds the everyday word for a clinical one.
- The order in which links were entered never decides whether a word is disputed, even if the check is cut short. It may decide which of the two routes is `route`.
- Unless it's cut short, counting support stops only at 10, or when no independent route that agrees is left. Independent routes may share a language or a contributor.
- Candidates with the same length and support are ordered approved first, then by less drift, and then oldest first.
- `GET /translations` gives five senses to a page.
- A translation shows each sense as it was worded when the links were read.

### Senses and corrections

- A term is one line of up to 200 characters, and a definition of up to 1,000. Each needs a character that can be seen. A language is a tag such as `en` or `pt-BR`.
- Looking up a term ignores case, outer spaces, the kind and number of spaces between words, and invisible characters such as direction marks. In any language, the apostrophes U+0027, U+2018, U+2019 and U+02BC are one sign, full-width forms (U+FF01 to U+FF5E) are their plain ones, and i, I, ı and İ are one letter. Other accents matter. A term is shown as it was entered.
- A retired sense can still be read by its id, but isn't listed. Correcting it is a 409 even if it's sent the wording that it has.
- A `null` term or definition in a correction is a 400. A 403 or a 404 comes before a 400, and a 400 before a 409.
- A correction that changes nothing doesn't count. One that puts the old words back counts as another change, so an import may then propose a rejected link again as it was.

### Reviews

- A link may be approved though it contradicts others. To mend a link, reject or withdraw it, and propose another.
- In an approval, an empty `corrections` is bad, and a bad one is a 400 before a reviewer's 403 or 404.
- Whatever the count, approving a link that has been decided says that it's decided, except that it's a 403 for whoever changed its words. They may reject the link, and may approve a new one between the same senses.
- Who may approve or withdraw an import, and the count that its approval needs, don't depend on whether any of its links are pending.

### Imports

- The header is a sheet's very first line, so a blank first line or an empty upload is a 400. So is a column with no name, and a row of data with more or fewer cells than the header, unless all its cells are empty.
- Cells are trimmed of any kind of space. Column names, relations and registers are in lower case. A term or a definition is "exactly" a sense's only if it has the same characters, in the same case.
- An id names a sense that was stored before the import, and never one that an earlier row adds. A definition beside it isn't compared with a sense that its own row or a later one adds, but once that sense is stored, the same sheet is faulty.
- A faulty row's `error` gives its first fault.
- A dry run, or an upload that's refused, doesn't use up its `idempotency-key`. An upload that's repeated under its key shows its lookalikes as they were worded the first time.

### Accounts

- An account's name is one line of up to 100 characters, and needs one that can be seen.
- Contributors are trusted and have no quota, since only the admin makes accounts. An account's approvals stand after its token is revoked.
- The admin is trusted with tokens. They can make one for any reviewer, and approve their own link in that name.
