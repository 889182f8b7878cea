# Reviews

## 2027-01-07, at a61215c

One small bug. I saw no lost data, panic or slow call, and nobody could change what wasn't theirs.

### What I tried

All of it was on the built server, with Postgres 15.

- 3,984 translations on 260 random glossaries, against a model of my own that lists every path. The candidates, routes, disputes, support and order all agreed.
- Sheets with a BOM, odd line ends, stray quotes, other encodings, a repeated header, odd ids and 5 MB of blank rows. Odd JSON and queries, and terms in a dozen spellings.
- A stranger, a reader and another contributor on corrections, reviews and accounts. An `idempotency-key` that's repeated, or reused for another body, path or caller.
- Two copies of the server on one database: 64 corrections at once, two of one sense, retiring against linking, approving against withdrawing, and eight of the largest imports. Killing one during an import, and sending it again.
- The largest imports and approvals, with stale statistics and with 5,000 links on one sense. Tangles of up to 20,000 links, and a glossary of over 100,000.
- Plain SQL against the database's rules.

I didn't try an upgrade from an older database.

### Bugs

**1. Counting support stops among 332 links, and the better supported word ranks lower.** It's minor: the answer says that it was cut short, and I only saw it with a `max_links` of 7 or 8.

Import these links in this order, and approve them. `s` is German, `w0` to `w79`, `one` and `two` are French, and the rest are in other languages. Every link but the first is `equal`.

- `s` to `h`, as `broader`. Then `s`–`a` and `a`–`w0`.
- `h`–`wN`, for each of the 80.
- `wN` to each of `w(N+1)`, `w(N+4)` and `w(N+15)`, modulo 80.
- The chains `s`–`p1`–`p2`–`one`, `s`–`q1`–`q2`–`two` and `s`–`r1`–`r2`–`two`.

Then ask for `GET /senses/<s>/translations?to=fr&max_links=8&offset=80`.

- **The right answer** is `two` with a support of 2, and then `one` with 1, as `max_links=7` gives. README.md says that the limit on counting "takes a tangle of over a thousand links to reach".
- **The program gave** `one` and then `two`, each with a support of 1, and `is_support_cut_short: true`, in 0.24 s.

### For the owner to decide

I saw each of these. They're deliberate or follow from the written rules, but could hurt a user. The first two are NOTES.md's open questions.

1. **A link can be approved with words that the reviewer never read.** Bob proposes "rhume" = Ann's "cold", and Rex reads it. Ann corrects "cold" to "flu", and Rex approves. "Flu" is now an `exact` translation of "rhume", on a link that bears Bob's name. Nothing in the API shows that the sense was changed.
2. **A typo can't be corrected once its link is approved,** even by a reviewer (409). The ticket makes no such exception, and approved senses are the ones that interpreters look up.
3. **The way round that doesn't work by spreadsheet.** README.md says to reject the links, correct the sense and propose them again. Uploading the mended sheet then skips those rows as `rejected`, so the word has no translation until each link is sent to `POST /links`.
4. **One reviewer can write a translation and approve it.** Ann proposes "cough" = "toux". Rex corrects them to "stroke" and "fièvre", and approves the link, which is `exact` and still has Ann as its author. The admin can do likewise, by making a token for a reviewer and approving their own link with it.
5. **One sheet can count twice as support.** Upload "гарячка" = "fevr" = "qandho", and then the same sheet with "fever", which shows no lookalike. Correct "fevr", and approve both imports. "Qandho" has a support of 2, by two routes that read the same and have one author.
6. **The old sheet brings a corrected typo back.** After "nausia" is corrected to "nausea", uploading the same file adds "nausia" and its link again, with no lookalike to warn of it.
7. **A misspelled `dry_run` stores the import.** `POST /imports?dryrun=true` and `?dry-run=true` are 201s. Its links can be withdrawn together, but its senses have to be retired one at a time.
8. **`exact` only looks as far as the search.** With `s` = `t`, and an approved route of five links that makes `t` broader, `t` is `exact` by default and `disputed` with `max_links=5`. With 20,000 more links on a sense of that route, it's `exact` even with `max_links=8`, and only `searched_links: 2` shows why.
9. **Some terms that look the same aren't found.** A hyphen pasted from a document (U+2010 or U+2011) isn't found by "-". Nor is Arabic ك and ى by Persian ک and ی, Arabic that's pasted as presentation forms by plain letters, Uzbek "oʻ" by "o'", or half-width "ｶﾞﾝ" by "ガン".

## 2027-01-07, at fa019d7

A second review, of what the first left out. I found no new bug. The code hasn't changed since the first, so its bug and its nine gaps are still open.

### What I tried

All of it was on the built server, with Postgres 15.

- **Upgrades** from five older builds (513ac00, 33d63d0, 5b58f45, 7b337ec and 071c8dd), each with over 3,000 odd terms, and with two new copies starting at once. Senses, links and tokens were kept, and writes that were repeated under their old keys got their first replies.
- **A failing database.** I cut some 3,000 connections at random, during new senses, corrections, imports, approvals and translations. Each write was retried under its key, and was stored just once. No translation was wrong. I also locked a table for 40 s, and restored a `pg_dump`, whose rules still held.
- **Uploads** that stop halfway, are compressed or have other content types, and `dry_run` with odd values.
- **Paging** through every list at three page sizes, with filters and bad cursors.
- **Load:** 24 callers writing at once, and 16 dry runs at once with replies of 26 MB each. A glossary that grows from 30 links to 42,000 under a running server. Revoking a reviewer who has 60,000 approvals. Terms that grow most when they're normalized.
- **The limits on work:** over 400 tangles of under 1,000 links, and hierarchies of up to 9,000 links in several languages. No count of support or check for conflicts was cut short, and no answer took half a second.

Two things went wrong, but only on text that no glossary would have, so I don't count them. Both are after an upgrade from 513ac00 or 33d63d0. A term with a Greek iota subscript, and then an invisible character before another accent, may no longer be found by its own spelling. And looking up a term that's refused today, such as one with U+2028, is a 400.

### For the owner to decide

I saw each of these. They follow from the written rules, except for the last, which README.md leaves out. They're numbered on from the first review's.

10. **A wrong id can join two meanings of one word, though the row says which is meant.** "Discharge" has the senses "Fluid from a wound" and "Release from hospital". A row links "alta" to "discharge", "Release from hospital", but has the other sense's `to_id`. The definition is ignored, so it's a 201 with no warning. The reviewer sees the stored definition, and not the sheet's. If they approve it, "écoulement" is an `exact` translation of "alta". Lookalikes always share a term, so the check on the term can't catch a wrong choice among them.
11. **Twenty narrower words hide the exact one.** A word has an exact Somali translation three links away, and 20 narrower ones two links away. `GET /translations` shows only the narrower ones, with a `total` of 21. It ignores `offset`, so the exact word takes a call by sense. The earlier ticket cured this for uncertain words alone.
12. **One sheet can split a sense in two, with no lookalike.** Import "гарячка" = "fever" and "Fever" = "qandho", with the same definition. That adds four senses, `lookalikes` is empty, and "гарячка" has no Somali word. It's the same when the cells can't be told apart by eye: "mal de tête" with a no-break space, or "fièvre" with its accent as a separate character.
13. **Retiring a sense lets its rejected link back in.** A reviewer rejects "embarazada" = "embarrassed", and uploading the sheet again skips that row as `rejected`. They then retire "embarrassed". The same sheet now adds the sense and the link again, with no skip or lookalike, and approving the import makes it `exact`.
14. **Only its author can take down a bad import at once.** After the author's token is revoked, even the admin's withdrawal is a 403, and there's no call to reject an import. Its links, up to 5,000, have to be rejected singly, unless the admin makes a new token in the author's name. Until then, a sheet that gives one of those pairs another relation is a 422.
15. **The same links give different support in another order.** `s=a a=b b=t s=c c=b a=d d=t` gives `t` a support of 1, and `s=c c=b b=t s=a a=d d=t a=b` gives it 2. Support decides the ranking, and nothing in the first answer says that it's low.
16. **`pt` doesn't find `pt-BR`.** With "flu" = "gripe" in `pt-BR`, asking for `to=pt` gives a `total` of 0, just as if there were no translation. No call lists the tags that are in use.
17. **An `idempotency-key` lasts only a day,** though README.md says that a repeated write is done once. I aged a key by 25 hours in the database, and repeating its `POST /senses` added a second sense.
