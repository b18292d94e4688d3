# Notes

## Open questions
None.

## Rules that must always hold
1. No layer is ever older than itself. An observation that would make it so, whether new or restored, is refused with the chain that it contradicts. Only that, or a clash of dates (rule 10), is called a contradiction.
2. Every answer comes with an unbroken chain of observations that really says so, or one for each of the two years that it rests on.
3. `compare` says "unknown" exactly when neither layer's lying above the other would contradict what stands.
4. A layer is never dated earlier than a find in it or sealed beneath it, and never dated by any other find.
5. Once I withdraw an observation nothing rests on it until it's restored, and whatever has other support still stands.
6. However often or late the radio repeats my message, it counts once.
7. What the server has confirmed is still there after a power cut.
8. No new find is recorded with a year of 0 or outside -9999999 to 2100, or with a second `from` and a number. Nor is a `formed by` with such a year.
9. A tablet that floods the server never uses up my tablet's share, so long as mine has an address of its own.
10. No layer's earliest year is ever greater than its latest. Whatever would make it so is refused with the evidence, and observations that could all be true are never refused, even if the layers formed in one year.
11. No layer's latest year overlooks a `formed by` on it, level with it or above it, or comes from any other.
12. A restored observation counts as evidence just as if it had never been withdrawn, under the same number and in the same words.
13. Restoring one observation never brings back, removes or alters another.
14. No new observation names a layer that ends in a full stop, or has a source with `formed by` and a number.
15. Whatever the server confirmed before rule 14 is still there, and a repeat of it still gets its first reply.
16. A few tablets that flood the server don't shut out mine, during the flood or afterward, so long as mine has an address of its own.
17. An address that waits for each reply, and keeps within `--rate` and its `--share`, has every request answered, whatever the site's size or history.

## Other rules
- Anyone may record, withdraw or restore anything.
- A find gives only an earliest year, which moves toward younger layers. A `formed by` gives only a latest year, which moves toward older ones. A step in a chain never adds or removes a year.
- Dates order two layers only if no chain connects them, and one's latest year is less than the other's earliest. They never make two layers the `same`.
- A layer needn't be declared. One that nobody has mentioned is unordered and undated, and any layer is the `same` as itself.
- Names are text, so `012` and `12` are different layers.
- "Above" and "cuts" both mean strictly younger. `A above A` is refused with an empty chain, and `A equals A` is accepted.
- The same observation under two tags is two pieces of evidence, and each has to be withdrawn.
- A reply gives one chain, with the fewest observations. Of several finds or `formed by`s with the year that counts, it names the nearest. So after a conflicting chain is withdrawn, another may still refuse the observation.
- A refusal is final for its tag. To try again after a withdrawal, use a new one.
- Only a change that was decided uses up its tag. A question, a mistake or a change that got `full` doesn't. Capitals do matter in a tag.
- Observations' numbers are never reused, and skip one each time that an observation is withdrawn or brought back.
- `withdraw` and `restore` take `3` or `#3`. `withdraw` says `withdrawn` if it already was, and `restore` says `restored` if it already stands.
- A `restore` that contradicts what stands is refused as a `record` of it would be, and the observation stays withdrawn.
- A withdrawn observation that would be a mistake if it were new, such as `coin from 3300`, can be restored.
- A restore doesn't rewrite the past. The later pages of a reply, or a repeated refusal, from while the observation was withdrawn still leave it out.
- Line breaks before and after a request are ignored. One inside it, even in a find's description or a source, gets `several-lines`.
- A year that's out of range, a second year, or a full stop at the end of a name is checked in its turn among the changes. So it gets `tag-reused` under another change's tag, gets its own error in place of a refusal or `full`, and waits behind changes that a slow disk is holding up.
- A find with a second year gets `several-years` even if its last word isn't a number, but `bad-find` if its description is too long or unprintable.
- A `formed by` with several mistakes gets the first of `bad-observation`, `bad-layer`, `bad-source`, `bad-year`, `bad-layer` for a full stop, and `several-years`. It gets that error even if it would clash too.
- A run of blanks in a source is saved as one space, as in a find's description, and its 200 bytes are counted after that.
- A list is in the order of its observations' numbers.
- Every decided change counts toward `--max-changes`, even a withdrawal or a restore that changed nothing. A server that's at the limit still answers questions and repeats, and still withdraws a standing observation. Any new `restore` gets `full` there.
- An address may send a second's worth of its `--rate` at once.
