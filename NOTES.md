# Notes

## Open questions
None.

## Rules that must always hold
1. A probe reads the field that it asked for, wherever that has moved, and never some other field.
2. A path that could mean two different places is refused, and never guessed.
3. A missing required field stops the binding. A missing optional field reads as absent, and nothing else does.
4. A field of another kind is never read as if it were the expected one.
5. A number is exactly what the program stored, or else I'm told that it cannot fit. One that fits is never refused.
6. Nothing in the inspected memory can crash the probe, and a bad pointer only spoils the fields behind it.
7. Reading looks up no names and allocates nothing, apart from a place for the readings if the caller doesn't give one. Reading many records reuses that place, and allocates nothing for each record.
8. A walk gives just the records that the list links, in order and each once, wherever the links have moved.
9. A walk ends, and can't crash, whatever is in the memory.
10. A walk says "complete" only if it gave the whole list.
11. Walking takes time in proportion to the items given. It looks up no names, and allocates only the place for the addresses. For a walk in batches, the time spent so far is always in proportion to the items and batches given.
12. A batch starts just after the last item that I was given, and skips nothing.
13. Going on with a walk can't crash, even if the memory has changed.
14. If I name a ring's head rightly, the walk never gives it as an item.
15. A path is never bound while it could mean something else behind an opaque pointer.

## Other rules
- Two candidates at the same offset are ambiguous if their widths or signs differ. Those that would be read in just the same way count as one.
- An optional field that has changed kind stops the binding. A field of the wrong kind is ignored if another candidate has the right one.
- A path is refused as of another kind if any mix of its names and aliases would have to follow an opaque pointer in the running version, even if it's optional, another mix finds a field, or a typed pointer has the same name and place. A path that's ambiguous without that mix is refused as ambiguous.
- The kinds are integer, float, pointer, array and record. Sign and width aren't part of a kind, and nor is what a pointer points to, though a path can't go through an opaque one. A record that became a pointer has changed kind, and needs an alias.
- A field hasn't changed kind if an alias allows the kind that it has. With the alias `cred->uid`, the path `cred.uid` is just missing if `cred` is a record or a pointer, and has no `uid`.
- Ambiguity is judged on the whole path. A name that's repeated is fine if the rest of the path matches under only one, or leads to the same place under both.
- A field has no priority over one in an anonymous record, and a name has none over its alias.
- A named nested record is only searched if a path or an alias names it.
- An alias is matched against the path as it was written, so aliases don't apply to each other. It only applies in a record that the whole path goes through.
- Only the root record is found by its name. If the running version has none of the root's names, every path is missing. If it has two, the binding is refused.
- An index is decimal, even with a leading 0, unlike in C. A path can't name a field that has white space or any of `.->[]` in its name.
- An index past the end of the running version's array is a missing field. A flexible array has to be described with the length that may be read.
- A path or an alias that isn't in the expected types is a mistake in the probe, even if it's optional. So is one that has two meanings there.
- The binding is refused for the first path, in the probe's order, that can't be bound.
- A 64-bit float fits in 32 bits only if nothing is rounded. Infinities and NaNs fit. A NaN's payload is never kept, at either width.
- A stored pointer of 0 is null, but the caller may read a root record at address 0.
- A field is readable if its own bytes are in the memory, even if the rest of its record isn't. Addresses never wrap around.
- A description is refused if a record holds itself, directly or through other records, anonymous records or arrays, even if its size is 0. The flaw names a record that does, and any other flaw is reported first. A pointer, or an array of length 0, holds nothing.
- Anonymous records can be nested to any depth. An array can have up to 256 dimensions, and a description with more is refused.

### Walks
- A walk's paths are found as a probe's are. First and next end at a pointer, and link and head at a record.
- The owner and the item are each found as a root record is.
- A refusal is for the first of these that fails: the owner, the item, first, next, link and head. An optional walk with a missing path is absent, unless another path is refused.
- Once all the paths are found, their types must agree. First and next point to the link's record, or the item's if there's no link. Link isn't behind a pointer, and head is the record that the next rule asks for. The first path that breaks this is refused as of another kind or, in the expected types, is a mistake in the walk.
- A head that's the pointers' record in the expected types has to be in the running ones. Any other has to keep its record's name, or have one of the owner's if it's the owner. It's a mistake in the walk unless first's path is that head's and one more field name. The owner's path is empty.
- It's a mistake in the walk unless next's path begins with the link's, and first's with the head's, where those are given. The paths are compared as written, by whole names and the values of indexes, and aliases play no part. A mistake in the types is reported first.
- Once first and next are found and point to one record, a link's or a head's running candidates of the wrong record are ignored, if it has any of the right one. Two of the right one in different places are still ambiguous.
- If a path has several types in one place, as in a union, the candidates count as one, as they do for a probe. It's enough that one of a link's or a head's is the right record. But if first or next could point to two different records, there's no telling which was stored, so it's refused as of another kind. An opaque pointer beside a typed one is ignored where first or next ends. In the expected types, a link or a head that's two different records has two meanings, and is a mistake.
- A stored 0 is null, so a ring whose head is at address 0 ends with "null".
- An item counts only if its next pointer can be read, so it isn't given if there's a null on the way to that.
- If first, or then head, can't be reached, there are no items. A head is only compared with, so its own bytes needn't be in the memory.
- A walk is only "limited" if the following item counts and is new. Any other ending comes first, even with a limit of 0.
- A walk in batches is one walk. While the memory is unchanged, its batches together give what one call would, with the sum of their limits. So it's "looped" at an item that any earlier batch gave.
