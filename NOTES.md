# Notes

## Open questions
None.

## Rules that must always hold
1. No layer is ever older than itself, or has an earliest year greater than its latest. An observation that would make it so, whether new or restored, is refused with the evidence that it contradicts. Nothing else is called a contradiction, so observations that could all be true are never refused, even if the layers formed in one year.
2. Every answer comes with an unbroken chain of observations that really says so, or one for each of the two years that it rests on.
3. `compare` says "unknown" exactly when neither layer's lying above the other would contradict what stands.
4. A layer's earliest year never overlooks a find in it, level with it or sealed beneath it, and its latest year never overlooks a `formed by` on it, level with it or above it. Neither comes from any other.
5. Once I withdraw an observation nothing rests on it until it's restored, and whatever has other support still stands.
6. A restored observation counts as evidence just as if it had never been withdrawn, under the same number and in the same words. Restoring it never brings back, removes or alters another.
7. However often or late the radio repeats my message, it counts once and gets its first reply. That holds even if an older build confirmed it, and it wouldn't be taken today.
8. What the server has confirmed is still there after a power cut. So is whatever an older build confirmed, even a slip.
9. No new observation is recorded with a slip. That's a year of 0 or outside -9999999 to 2100, a find with a second `from` and a number, a source with `formed by` and a number, or a layer's name that ends in a full stop.
10. A few tablets that flood the server never use up my tablet's share or shut it out, during the flood or afterward, so long as mine has an address of its own.
11. An address that waits for each reply, and keeps within `--rate` and its `--share`, has every request answered, whatever the site's size or history.

## Other rules
- A layer that nobody has mentioned is unordered and undated, and any layer is the `same` as itself.
- Names are text, so `012` and `12` are different layers.
- `A above A` and `A cuts A` are refused with an empty chain, and `A equals A` is accepted.
- The same observation under two tags is two pieces of evidence, and each has to be withdrawn.
- A refusal names just one chain, so after that's withdrawn, another may still refuse the observation.
- Only a change that was decided uses up its tag. A question, a mistake or a change that got `full` doesn't. Capitals do matter in a tag.
- `withdraw` and `restore` take `3` or `#3`, and `withdraw` says `withdrawn` if the observation already was.
- A run of blanks in a source or a find's description is saved as one space, and its 200 bytes are counted after that.
